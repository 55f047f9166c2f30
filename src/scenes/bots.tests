// Adding and dismissing computer players, and playing against them.
import tasks
import server/scenarios { close, wait }
import ../../test/printed_map { last_map }
import ../main {
  gather, glance, last_line, read_until, receive, send, send_and_await_bots, start_and_skip_opening,
  type_in, with_server,
}

// Makes the move that's hinted first, and returns what follows.
fn follow_hint(player: Str) -> Text {
  _ = glance(player)
  send_and_await_bots(player, "{send(player, "hint\n").cut(':').0}\n")
}

test "computer players take places as people do, and go with the last person" with scenarios {
  with_server(() => {
    gather("lab", ["ann"])
    expect send("ann", "bot hard\n")
      == "hard1 joins lab. Here now: ann, hard1.\nType start to begin.\n"
    expect last_line(send("bob", "rooms\n")) == "lab: ann, hard1"
    expect send("ann", "bot easy\nbot hard\n").contains("Here now: ann, hard1, easy1, hard2.\n")
    expect send("ann", "bot easy\n") == "Refused: That room is full.\n"
    expect send("bob", "join lab bob\n") == "Refused: That room is full.\n"

    expect send("ann", "dismiss hard1\n") == "hard1 leaves.\n"
    expect send("bob", "join lab hard2\n") == "Refused: Someone in that room has that name.\n"
    expect send("ann", "bot hard\n").contains("Here now: ann, easy1, hard2, hard1.\n")
    _ = send("ann", "quit\n")
    expect send("bob", "rooms\n").starts_with("No room is waiting")
  })
}

test "bot and dismiss need a room with no game, and a level or a computer player" with scenarios {
  with_server(() => {
    _ = receive("ann")
    expect send("ann", "bot hard\ndismiss hard1\nhint\n")
      == "Refused: Join a room first: join ROOM NAME\n".repeat(3)

    _ = send("ann", "join lab hard1\n")
    expect send("ann", "bot\nbot tough\nbot very hard\n")
      == "Refused: A computer player is easy or hard.\n".repeat(3)
    expect send("ann", "bot hard\n").starts_with("hard2 joins lab.")
    expect send("ann", "dismiss hard1\ndismiss easy1\ndismiss not-even-a-name\n")
      == "Refused: No computer player here has that name.\n".repeat(3)
    expect send("ann", "hint\n") == "Refused: No game is under way. Type start to begin one.\n"

    _ = send("ann", "start\n")
    expect send("ann", "bot easy\ndismiss hard2\n")
      == "Refused: That room's game has already started.\n".repeat(2)
  })
}

test "of two who add or dismiss a computer player at once, only one can" with scenarios {
  with_server(() => {
    players = ["ann", "bob"]
    gather("lab", ["ann", "bob", "cy"])
    (added, dismissed) = simulate(
      only: [],
      () => (
        tasks.map(players, player => send(player, "bot easy\n")),
        tasks.map(players, player => send(player, "dismiss EASY1\n")),
      ),
    )

    expect added.count(reply => reply.contains("Refused: That room is full.")) == 1
    expect dismissed.count(reply => reply.contains("Refused: No computer player")) == 1
    expect receive("cy")
      == "easy1 joins lab. Here now: ann, bob, cy, easy1.\nType start to begin.\neasy1 leaves.\n"
  })
}

test "hard plays what a hint would put first, when a leaving gives it the turn" with scenarios {
  with_server(() => {
    _ = send("ann", "join lab ann\nbot hard\n")
    start_and_skip_opening(["cy"])
    type_in("ann", "leave\n")
    news = send_and_await_bots("cy", "")
    expect news.starts_with("ann leaves.\n")
    expect news.contains("Waiting for hard1.\n\nhard1 adds a cell at l12.\n")
  })
}

test "one person plays a computer player to the end, and it opens the next game" with scenarios {
  with_server(() => {
    gather("lab", ["ann"])
    var seen = send("ann", "bot hard\nstart\n")
    while not seen.contains("Game over: ") { seen = follow_hint("ann") }

    map = last_map(seen)
    (of_ann, of_bot) = (map.cells_of("ann"), map.cells_of("hard1"))
    expect last_line(seen).starts_with(match (of_ann - of_bot).sign() {
      0 => "ann and hard1 share the win"
      1 => "ann wins with {of_ann} cells."
      else => "hard1 wins with {of_bot} cells."
    })

    type_in("ann", "start\n")
    wait(800ms)
    (opening, rest) = glance("ann").cut_text("Waiting for hard1.\n")
    expect opening.starts_with("The game begins. The order of play is hard1, ann.\n")
    lines = (rest else panic("hard1 has the turn")).lines()
    expect lines[1..3]
      == ["hard1 adds a cell at h10.", "Before the release, the chances from any open inlet are:"]
    expect lines[23..26].all(line => line.starts_with("A particle from inlet "))
    expect lines[27].starts_with("Turn 2 of 24.") and lines[48].starts_with("Your turn, ann (b):")
    expect lines[49..] == ["You have 120 seconds."]
  })
}

test "when the clock puts the last person out, the computer players go too" with scenarios {
  with_server(turn_seconds: 1, () => {
    gather("lab", ["ann"])
    _ = send("ann", "bot hard\nbot easy\nstart\n")
    news = read_until("ann", "You leave lab.\n")
    expect news.starts_with("\nann runs out of time.\n") and news.count("A particle from") == 9
    expect news.contains("Waiting for hard1.\n\nhard1 ") and not news.contains("1 runs out")
    expect news.contains("Waiting for easy1.\n\neasy1 adds a cell")
      and news.contains("Turn 4 of 24")
    expect news.ends_with("You have 1 second.\n\nann runs out of time again.\nYou leave lab.\n")

    wait(3s)
    expect send("ann", "join lab ann\n")
      == "ann joins lab. Here now: ann.\nWait for another player.\n"
  })
}

test "a game goes on between one person and a computer player, and so does the next"
    with scenarios {
  with_server(() => {
    gather("lab", ["ann", "bob"])
    _ = send("ann", "bot easy\nstart\ngrow j6\n")
    close("ann")
    var seen = read_until("bob", "ann leaves.\n")
    while not seen.contains("Game over: ") { seen += follow_hint("bob") }

    expect seen.count("Waiting for easy1.") == 8 and seen.count("\neasy1 adds a cell at ") == 8
    expect send("bob", "start\n").starts_with("The game begins. The order of play is bob, easy1.")
  })
}

test "however the last person goes on a computer player's turn, the room is gone" with scenarios {
  with_server(() => {
    gather("lab", ["ann"])
    _ = receive("bob")
    _ = send("ann", "bot hard\nbot easy\nbot easy\nstart\n")
    if each(none, "leave", "quit") is some(going) {
      lines = send("ann", "inlet 1\n{going}\n").lines()
      expect lines.last_items(2)[0] == "Waiting for hard1."
    } else {
      type_in("ann", "inlet 1\n")
      close("ann")
    }

    wait(5ms)
    expect send("bob", "join lab bob\n").starts_with("bob joins lab. Here now: bob.\n")
    expect receive("bob") == ""
  })
}
