// How a scene runs the real main on a simulated network and clock, where a wait takes no time and a
// race can be repeated. The scenes themselves are in src/scenes, by topic.
import tasks
import server/scenarios { checkpoint, close, send_sigterm, wait, write_bytes, write_bytes_until }
import ../test/printed_map { last_map }

// With no `turn_seconds`, the server isn't given that option.
pub fn with_server(turn_seconds: Int? = none, scenario: fn()) {
  var settings: List<Text> = ["--listen", "127.0.0.1:8090"]
  if turn_seconds is some(seconds) { settings += ["--turn-seconds", "{seconds}"] }
  scenarios.run(main, settings: settings.map(word => word[..]), scenario)
}

// ## Typing and reading
// A connection opens when its name is first used, and stays open.

// Returns what arrives within a second, along with whatever was unread.
pub fn send(connection: Str, text: Str) -> Text {
  write_bytes(connection, text, 1s).bytes().utf8_lossy()
}

pub fn receive(connection: Str) -> Text { send(connection, "") }

// Each of these takes 100 ms at most, where `send` and `receive` can take a second. `type_in`
// throws away whatever was unread.
pub fn type_in(connection: Str, text: Str) { _ = write_bytes(connection, text, 0s) }

pub fn glance(connection: Str) -> Text { write_bytes(connection, "", 1ms).bytes().utf8_lossy() }

// Reads until this text comes, which it should within a turn of two seconds.
pub fn read_until(connection: Str, text: Str) -> Text {
  reply = write_bytes_until(connection, "", 3s, so_far => so_far.bytes().contains(text))
  expect reply.bytes().contains(text)
  reply.bytes().utf8_lossy()
}

// Afterward, none of these has anything left to read.
pub fn skip_news(connections: [Str]) {
  for connection in connections { _ = receive(connection) }
}

// A scene's time is in ms.
pub fn wait_until(time: Int) {
  expect scenarios.now() <= time
  wait(1ms * (time - scenarios.now()))
}

pub fn last_line(text: Str) -> Text { text.lines().last() else "" }

// The line before the one that ends this text by saying how much time is left.
pub fn turn_line(text: Str) -> Text {
  expect last_line(text).starts_with("You have ")
  text.lines().last_items(2)[0]
}

// ## Playing
// Each player has a connection of the same name.

pub fn gather(room: Str, players: [Str]) {
  for player in players { _ = send(player, "join {room} {player}\n") }
  skip_news(players)
}

// Returns when the game began, with its opening still unread.
pub fn start_game(players: [Str], room: Str = "lab") -> Int {
  gather(room, players)
  began = scenarios.now()
  type_in(players[0], "start\n")
  began
}

pub fn start_and_skip_opening(players: [Str], room: Str = "lab") {
  _ = start_game(players, room)
  skip_news(players)
}

// The players choose open inlets, in this order, until the game ends or they've played this many
// turns. Returns what the first of them read in each turn.
pub fn play_inlets(players: [Str], turns: Int? = none) -> List<Text> {
  var seen = send(players[0], "look\n"), heard = List<Text>()
  while not seen.contains("Game over: ") and heard.size != turns {
    mover = players[heard.size % players.size]
    inlet = last_map(seen).open_inlets().first() else panic("the game should be over")
    reply = send(mover, "inlet {inlet}\n")
    expect reply.starts_with("\n{mover} chooses inlet {inlet}.\n")
    seen = players.map(player => if player == mover { reply } else { receive(player) })[0]
    heard.push(seen)
    expect heard.size <= 24
  }

  heard
}

// Sends text, and reads on for as long as the game is waiting for a computer player.
pub fn send_and_await_bots(connection: Str, text: Str) -> Text {
  var seen = send(connection, text)
  while ["easy", "hard"].any(level => last_line(seen).starts_with("Waiting for {level}")) {
    news = receive(connection)
    expect news != ""
    seen += news
  }

  seen
}

// ## Starting up

test "a turn's time is 1 to 3600 seconds" with scenarios {
  scenarios.run(main, autostart: false, () => {
    seconds = each("0", "3601", "soon", "-1", "1.5", "2s")
    result = scenarios.run_command("--listen 127.0.0.1:8090 --turn-seconds {seconds}")
    expect result.exit_code == 2 and result.stdout == ""
  })
}

// ## Leavers' crystals

const glass_news = "ann's crystal turns to glass.\n"

test "a leaver's crystal turns to glass, and the others share its chance" with scenarios {
  with_server(() => {
    start_and_skip_opening(["ann", "bob", "cy"])
    expect send("ann", "leave\n") == "You leave lab.\n"
    for player in ["bob", "cy"] {
      news = receive(player)
      expect news.starts_with("ann leaves.\n{glass_news}\nTurn 2 of 24.")
      expect last_map(news).marked('#') == ["j7"]
      expect last_map(news).panel(0) == ["a: ann (left), 0 cells", "no chance", ""]
      expect last_map(news).panel(1) == ["b: bob, 1 cell", "50% chance", "tips m12 50%"]
      expect last_map(news).panel(2) == ["c: cy, 1 cell", "50% chance", "tips g12 50%"]
      expect last_map(send(player, "look\n")) == last_map(news)
    }

    expect send("bob", "grow j7\nbaffle j7\n") == "Refused: That spot isn't empty.\n".repeat(2)
  })
}

test "in a game of four, two crystals can turn to glass" with scenarios {
  with_server(() => {
    start_and_skip_opening(["ann", "bob", "cy", "di"])
    _ = send("ann", "quit\n")
    first = receive("di")
    expect first.starts_with("ann leaves.\n{glass_news}\nTurn 2 of 24.")
    expect last_map(first).marked('#') == ["g7"]
    expect [1, 2, 3].map(seat => last_map(first).panel(seat)[1])
      == ["36% chance", "28% chance", "36% chance"]

    _ = send("bob", "leave\n")
    second = receive("di")
    expect second.starts_with("bob leaves.\nbob's crystal turns to glass.\n\nTurn 3 of 24.")
    expect last_map(second).marked('#') == ["g7", "m7"]
    expect [2, 3].all(seat => last_map(second).panel(seat)[1] == "50% chance")
  })
}

test "one who goes on another's turn is glass from the next turn to the end of that game"
    with scenarios {
  with_server(() => {
    start_and_skip_opening(["ann", "bob", "cy"])
    _ = send("ann", "grow j6\n")
    close("ann")
    before = receive("cy")
    _ = send("bob", "inlet 3\n")
    after = receive("cy")

    caught =
      after.lines().filter_map(line => line.cut_text(" sticks to ann at ").1?.trim_suffix("."))
    expect last_map(after).marked('#').sorted()
      == (last_map(before).marked('a') + caught.map(at => "{at}")).sorted()
    expect ["j6", "j7"].all(at => last_map(after).marked('#').has(at))
    for mark in "bc".bytes {
      expect Set.of(last_map(after).marked(mark)).has_all(Set.of(last_map(before).marked(mark)))
    }

    expect before.contains("ann leaves.\n") and (before + after).count(glass_news) == 1
    expect after.contains(".\n{glass_news}\nTurn 3 of 24.")

    rest = play_inlets(["cy", "bob"]).join("")
    expect not rest.contains("sticks to ann") and not rest.contains(glass_news)
    expect last_map(rest).marked('#') == last_map(after).marked('#')

    fresh = send("bob", "start\n")
    expect "ab#".bytes.map(mark => last_map(fresh).marked(mark)) == [["g10"], ["m10"], []]
  })
}

test "the crystal of a player who runs out of time twice turns to glass" with scenarios {
  with_server(turn_seconds: 1, () => {
    _ = start_game(["ann", "bob", "cy"])
    _ = read_until("bob", "You have 1 second.\n")
    type_in("bob", "inlet 3\n")
    _ = read_until("cy", "You have 1 second.\n")
    type_in("cy", "inlet 6\n")
    before = read_until("bob", "Waiting for ann.\n")

    for player in ["bob", "cy"] {
      news = read_until(player, "Turn 5 of 24")
      expect news.contains(
        "\nann runs out of time again.\nann leaves.\n{glass_news}\nTurn 5 of 24."
      )
      expect last_map(news).marked('#') == last_map(before).marked('a')
        and last_map(news).marked('a').is_empty()
      expect last_line(news)
        == if player == "bob" { "You have 1 second." } else { "Waiting for bob." }
    }
  })
}

test "a hint keeps its chance when someone leaves before the move is made" with scenarios {
  with_server(() => {
    start_and_skip_opening(["ann", "bob", "cy"])
    [move, chance, _] = send("ann", "hint\n")
        .lines()[0]
        .split_in(ascii_set(":,"))
        .map(part => "{part}")
      else panic("that isn't a hint")
    close("cy")
    expect receive("ann").starts_with("cy leaves.\n\nTurn 1 of 24.")

    news = send("ann", "{move}\n")
    expect news.lines()[5].ends_with(chance)
    expect news.contains("cy's crystal turns to glass.\n\nTurn 2 of 24.")
  })
}

test "a crystal turns to glass once, however leavings, a move and the clock come together"
    with scenarios {
  with_server(turn_seconds: 2, () => {
    began = start_game(["ann", "bob", "cy", "di"])
    _ = receive("bob")
    of_ann = each("inlet 1\n", "leave\n", "")
    wait_until(began + each(1999, 2000, 2001))
    _ = simulate(only: [], () => tasks.all(() => type_in("ann", of_ann), () => close("di")))
    wait(500ms)
    heard = glance("cy")
    type_in("bob", "inlet 2\n")
    news = heard + read_until("cy", "Turn 3 of 24")

    (before, after) = news.cut_text("di's crystal turns to glass.\n")
    rest = after else panic("di's crystal is still there")
    expect before.contains("di leaves.\n") and not before.contains("di (left), 0 cells")
    expect not rest.contains("di's crystal") and not rest.contains("sticks to di")
    expect rest.count("d: di") == rest.count("d: di (left), 0 cells")
      and last_map(rest).marked('d') == []
    expect news.count(glass_news) == if of_ann == "leave\n" { 1 } else { 0 }
  })
}

test "a leaving that ends the game changes nothing in the dish" with scenarios {
  with_server(() => {
    start_and_skip_opening(["ann", "bob"])
    _ = send("ann", "leave\n")
    news = receive("bob")
    expect news.starts_with("ann leaves.\n\nThe final dish:\n") and not news.contains("turns to")
    expect last_map(news).marked('a') == ["g10"]
      and last_map(news).panel(0)[0] == "a: ann (left), 1 cell"
    expect last_line(news) == "bob wins with 1 cell. Type start to play again."
  })
}

const stay_news = "ann's crystal stays, since an open inlet leads to no other.\n"

// Plays six turns among ann, bob and cy, after which inlet 1 leads only to ann.
fn lead_inlet_1_to_ann() {
  players = ["ann", "bob", "cy"]
  start_and_skip_opening(players)
  moves = [
    "baffle i4 i6", "baffle k4 k6", "baffle i1 i3", "baffle k2 k3", "baffle l2 m2", "inlet 5",
  ]
  for turn, move in moves {
    expect not send(players[turn % 3], "{move}\n").contains("Refused")
    skip_news(players)
  }
}

// Ann leaves on her turn, while inlet 1 leads only to her.
fn leave_a_needed_crystal() {
  lead_inlet_1_to_ann()
  expect send("ann", "leave\n") == "You leave lab.\n"
  for player in ["bob", "cy"] {
    expect receive(player).starts_with("ann leaves.\n{stay_news}\nTurn 8 of 24.")
  }
}

test "each turn says why a leaver's crystal stays, until its inlet is covered" with scenarios {
  with_server(() => {
    leave_a_needed_crystal()
    players = ["bob", "cy"]
    var is_covered = false
    for turn in 0..5 {
      (mover, other) = (players[turn % 2], players[1 - turn % 2])
      expect not send(mover, "look\n").contains("ann's crystal")
      news = send(mover, "inlet {if is_covered { 2 + turn } else { 1 }}\n")
      covers = news.contains(" at m1, and covers the inlet.")
      expected = if is_covered { "" } else if covers { glass_news } else { stay_news }
      for heard in [news, receive(other)] {
        last_particle = heard.split_text("A particle from").last() else panic("there's no release")
        expect last_particle.cut('\n').1?.starts_with("{expected}\nTurn ") == true
        expect heard.count("ann's crystal") == expected.count("ann's crystal")
      }

      is_covered = is_covered or covers
      expect is_covered or turn < 2
    }
  })
}

test "a leaving that ends the game has no news of a crystal that stays" with scenarios {
  with_server(() => {
    leave_a_needed_crystal()
    _ = send("bob", "leave\n")
    news = receive("cy")
    expect news.starts_with("bob leaves.\n\nThe final dish:\n") and not news.contains("'s crystal")
    expect last_line(news).starts_with("cy wins with ")
  })
}

test "a missed turn says why a leaver's crystal stays, and one that's passed over doesn't"
    with scenarios {
  with_server(() => {
    leave_a_needed_crystal()
    expect send("bob", "inlet 3\n").count(stay_news) == 1
    wait(121s)
    news = receive("bob")
    expect news.starts_with("\ncy runs out of time.\n") and news.count(stay_news) == 1
    expect news.contains(".\n{stay_news}\nTurn 11 of 24.")
  })
}

test "a covered inlet can't be looked at or chosen, even once the crystal on it is glass"
    with scenarios {
  with_server(() => {
    players = ["ann", "bob", "cy"]
    refusal = "Refused: A crystal has covered that inlet.\n"
    lead_inlet_1_to_ann()
    var turn = 6, news = ""
    while not news.contains("sticks to ann at m1, and covers the inlet.") {
      news = send(players[turn % 3], "inlet 1\n")
      expect not news.contains("Refused")
      skip_news(players)
      turn += 1
    }

    for player in players { expect send(player, "look 1\n") == refusal }
    expect send(players[turn % 3], "inlet 1\n") == refusal

    _ = send("ann", "leave\n")
    if turn % 3 != 0 { _ = send(players[turn % 3], "inlet 5\n") }
    for player in players[1..] {
      expect last_map(send(player, "look\n")).marked('#').has("m1")
      expect send(player, "look 1\n") == refusal
    }
  })
}

// ## Hints

const opening_hint = """
  grow h10: 54% chance, worth 2.62
  grow g9: 53% chance, worth 2.60
  grow g11: 53% chance, worth 2.60
  Your turn, ann (a): grow SPOT, baffle SPOT SPOT or inlet NUMBER.

  """

test "a hint is for the mover alone, and has the chance that the move then gets" with scenarios {
  with_server(() => {
    began = start_game(["ann", "bob"])
    skip_news(["ann", "bob"])
    wait_until(began + 10_500)
    expect send("ann", "hint\n") == "{opening_hint}You have 110 seconds.\n"
    wait_until(began + 30_500)
    expect send("ann", "HINT\n") == "{opening_hint}You have 90 seconds.\n"
    expect send("bob", "hint\n") == "Refused: It isn't your turn.\n"

    news = send("ann", "grow h10\n").lines()
    expect news[4].ends_with("a: ann, 2 cells") and news[5].ends_with(" 54% chance")
  })
}

test "a hint goes by the dish in which a leaver's crystal is glass" with scenarios {
  with_server(() => {
    start_and_skip_opening(["ann", "bob", "cy"])
    _ = send("ann", "leave\n")
    _ = receive("bob")
    expect send("bob", "hint\n").lines()[..3] == [
      "grow l12: 54% chance, worth 2.62",
      "grow m11: 54% chance, worth 2.61",
      "grow m13: 53% chance, worth 2.59",
    ]
  })
}

test "a hint needs a room, a game and a turn that hasn't run out" with scenarios {
  with_server(turn_seconds: 2, () => {
    expect send("ann", "hint\n").ends_with("Refused: Join a room first: join ROOM NAME\n")
    gather("lab", ["ann"])
    expect send("ann", "hint\n") == "Refused: No game is under way. Type start to begin one.\n"

    began = start_game(["ann", "bob"])
    _ = receive("ann")
    wait_until(began + 2002)
    reply = send("ann", "hint\n")
    expect reply.starts_with("\nann runs out of time.\n")
    expect reply.ends_with("Waiting for bob.\nRefused: It isn't your turn.\n")
  })
}

test "a hint that races the end of its game comes before it, or is refused" with scenarios {
  with_server(() => {
    start_and_skip_opening(["ann", "bob"])
    (reply, _) =
      simulate(only: [], () => tasks.all(() => send("ann", "hint\n"), () => close("bob")))
    heard = reply + receive("ann")
    expect heard.starts_with(opening_hint) != heard.contains("Refused: No game is under way.")
    expect not (heard.cut_text("bob leaves.").1 else panic("bob has gone")).contains("worth")
  })
}

test "in a rush for hints, those who hang up keep nobody from a hint or a computer's move"
    with scenarios {
  with_server(() => {
    count = 24
    for i in 0..count { _ = send("p{i}", "join r{i} ann\nbot easy\nstart\n") }
    simulate(only: [], () => tasks.each_index(count, i => {
      match i % 6 {
        0 => expect send("p{i}", "hint\n").starts_with(opening_hint)
        1 => expect send_and_await_bots("p{i}", "inlet 1\n").contains("\neasy1 adds a cell")
        else => {
          type_in("p{i}", "hint\n")
          close("p{i}")
        }
      }
    }))

    expect send("p0", "hint\n").starts_with(opening_hint)
  })
}

// ## Computer players

test "computer players take places as people do, and go with the last person" with scenarios {
  with_server(() => {
    gather("lab", ["ann"])
    expect send("ann", "bot hard\n")
      == "hard1 joins lab. Here now: ann, hard1.\nType start to begin.\n"
    expect last_line(send("bob", "rooms\n")) == "lab: ann, hard1"
    expect send("ann", "bot easy\nbot hard\n").contains("Here now: ann, hard1, easy1, hard2.\n")
    expect send("ann", "bot easy\n") == "Refused: That room is full.\n"
    expect send("bob", "join lab bob\n") == "Refused: That room is full.\n"

    expect send("ann", "dismiss hard1\n") == "hard1 leaves.\n"
    expect send("bob", "join lab hard2\n") == "Refused: Someone in that room has that name.\n"
    expect send("ann", "bot hard\n").contains("Here now: ann, easy1, hard2, hard1.\n")
    _ = send("ann", "quit\n")
    expect send("bob", "rooms\n").starts_with("No room is waiting")
  })
}

test "bot and dismiss need a room with no game, and a level or a computer player" with scenarios {
  with_server(() => {
    _ = receive("ann")
    expect send("ann", "bot hard\ndismiss hard1\nhint\n")
      == "Refused: Join a room first: join ROOM NAME\n".repeat(3)

    _ = send("ann", "join lab hard1\n")
    expect send("ann", "bot\nbot tough\nbot very hard\n")
      == "Refused: A computer player is easy or hard.\n".repeat(3)
    expect send("ann", "bot hard\n").starts_with("hard2 joins lab.")
    expect send("ann", "dismiss hard1\ndismiss easy1\ndismiss not-even-a-name\n")
      == "Refused: No computer player here has that name.\n".repeat(3)
    expect send("ann", "hint\n") == "Refused: No game is under way. Type start to begin one.\n"

    _ = send("ann", "start\n")
    expect send("ann", "bot easy\ndismiss hard2\n")
      == "Refused: That room's game has already started.\n".repeat(2)
  })
}

test "of two who add or dismiss a computer player at once, only one can" with scenarios {
  with_server(() => {
    players = ["ann", "bob"]
    gather("lab", ["ann", "bob", "cy"])
    (added, dismissed) = simulate(
      only: [],
      () => (
        tasks.map(players, player => send(player, "bot easy\n")),
        tasks.map(players, player => send(player, "dismiss EASY1\n")),
      ),
    )

    expect added.count(reply => reply.contains("Refused: That room is full.")) == 1
    expect dismissed.count(reply => reply.contains("Refused: No computer player")) == 1
    expect receive("cy")
      == "easy1 joins lab. Here now: ann, bob, cy, easy1.\nType start to begin.\neasy1 leaves.\n"
  })
}

// Makes the move that's hinted first, and returns what follows.
fn follow_hint(player: Str) -> Text {
  _ = glance(player)
  send_and_await_bots(player, "{send(player, "hint\n").cut(':').0}\n")
}

test "hard plays what a hint would put first, when a leaving gives it the turn" with scenarios {
  with_server(() => {
    _ = send("ann", "join lab ann\nbot hard\n")
    start_and_skip_opening(["cy"])
    type_in("ann", "leave\n")
    news = send_and_await_bots("cy", "")
    expect news.starts_with("ann leaves.\n")
    expect news.contains("Waiting for hard1.\n\nhard1 adds a cell at l12.\n")
  })
}

test "one person plays a computer player to the end, and it opens the next game" with scenarios {
  with_server(() => {
    gather("lab", ["ann"])
    var seen = send("ann", "bot hard\nstart\n")
    while not seen.contains("Game over: ") { seen = follow_hint("ann") }

    map = last_map(seen)
    (of_ann, of_bot) = (map.cells_of("ann"), map.cells_of("hard1"))
    expect last_line(seen).starts_with(match (of_ann - of_bot).sign() {
      0 => "ann and hard1 share the win"
      1 => "ann wins with {of_ann} cells."
      else => "hard1 wins with {of_bot} cells."
    })

    type_in("ann", "start\n")
    wait(800ms)
    (opening, rest) = glance("ann").cut_text("Waiting for hard1.\n")
    expect opening.starts_with("The game begins. The order of play is hard1, ann.\n")
    lines = (rest else panic("hard1 has the turn")).lines()
    expect lines[1..3]
      == ["hard1 adds a cell at h10.", "Before the release, the chances from any open inlet are:"]
    expect lines[23..26].all(line => line.starts_with("A particle from inlet "))
    expect lines[27].starts_with("Turn 2 of 24.") and lines[48].starts_with("Your turn, ann (b):")
    expect lines[49..] == ["You have 120 seconds."]
  })
}

test "when the clock puts the last person out, the computer players go too" with scenarios {
  with_server(turn_seconds: 1, () => {
    gather("lab", ["ann"])
    _ = send("ann", "bot hard\nbot easy\nstart\n")
    news = read_until("ann", "You leave lab.\n")
    expect news.starts_with("\nann runs out of time.\n") and news.count("A particle from") == 9
    expect news.contains("Waiting for hard1.\n\nhard1 ") and not news.contains("1 runs out")
    expect news.contains("Waiting for easy1.\n\neasy1 adds a cell")
      and news.contains("Turn 4 of 24")
    expect news.ends_with("You have 1 second.\n\nann runs out of time again.\nYou leave lab.\n")

    wait(3s)
    expect send("ann", "join lab ann\n")
      == "ann joins lab. Here now: ann.\nWait for another player.\n"
  })
}

test "a game goes on between one person and a computer player, and so does the next"
    with scenarios {
  with_server(() => {
    gather("lab", ["ann", "bob"])
    _ = send("ann", "bot easy\nstart\ngrow j6\n")
    close("ann")
    var seen = read_until("bob", "ann leaves.\n")
    while not seen.contains("Game over: ") { seen += follow_hint("bob") }

    expect seen.count("Waiting for easy1.") == 8 and seen.count("\neasy1 adds a cell at ") == 8
    expect send("bob", "start\n").starts_with("The game begins. The order of play is bob, easy1.")
  })
}

test "however the last person goes on a computer player's turn, the room is gone" with scenarios {
  with_server(() => {
    gather("lab", ["ann"])
    _ = receive("bob")
    _ = send("ann", "bot hard\nbot easy\nbot easy\nstart\n")
    if each(none, "leave", "quit") is some(going) {
      lines = send("ann", "inlet 1\n{going}\n").lines()
      expect lines.last_items(2)[0] == "Waiting for hard1."
    } else {
      type_in("ann", "inlet 1\n")
      close("ann")
    }

    wait(5ms)
    expect send("bob", "join lab bob\n").starts_with("bob joins lab. Here now: bob.\n")
    expect receive("bob") == ""
  })
}

// ## Connections

test "a blank, mistyped or overlong line leaves the connection open" with scenarios {
  with_server(() => {
    gather("lab", ["ann"])
    expect send("ann", " \n") == ""
    expect send("ann", "hello\n").starts_with("Refused: That isn't a command.")
    expect send("ann", "{"x".repeat(5000)}\njoin lab ann\n")
      == "Refused: That line is too long.\nRefused: You're already in a room.\n"
  })
}

test "a mistyped spot, inlet or name is refused for that, whoever sends it" with scenarios {
  with_server(() => {
    start_and_skip_opening(["ann", "bob"])
    _ = receive("outsider")
    for sender in ["ann", "bob", "outsider"] {
      expect send(sender, "grow t1\n") == "Refused: A spot is a column and a row, from a1 to s19.\n"
      expect send(sender, "inlet 0\n") == "Refused: An inlet is a number from 1 to 8.\n"
      expect send(sender, "join lab abcdefghijklm\n")
        == "Refused: A name is 1 to 12 letters or digits.\n"
    }
  })
}

test "help fits a terminal, and quit closes the connection" with scenarios {
  with_server(turn_seconds: 3600, () => {
    gather("lab", ["ann", "bob"])
    help = send("ann", "help\n").lines()
    expect 10 < help.size < 24 and help.all(line => line.size <= 80)
    expect help.any(line => line.starts_with("A turn has 3600 seconds on its clock."))
    for topic in [
      "bot easy",
      "bot hard",
      "dismiss NAME",
      "Type hint",
      "worth is",
      "times the fewest particles",
      "turns to glass unless an inlet needs it",
    ] {
      expect help.any(line => line.contains(topic))
    }

    reply = write_bytes("ann", "quit\nstart\n", 1s)
    expect reply.bytes() == "Goodbye.\n" and reply.is_closed()
    expect receive("bob") == "ann leaves.\n"
  })
}

test "a client that stops reading holds nobody up, and is dropped" with scenarios {
  with_server(() => {
    start_and_skip_opening(["ann", "bob"])
    _ = write_bytes("bob", "look\n".repeat(2000), 0s)
    expect send("ann", "grow f10\n").starts_with("\nann adds a cell at f10.\n")

    wait(2m)
    expect receive("ann").contains("Game over: everyone else has left.")
  })
}

test "another game is played out while clients stall in every way" with scenarios {
  with_server(() => {
    start_and_skip_opening(["deaf", "halfway", "endless", "gone"], room: "attic")
    start_and_skip_opening(["ann", "bob"])
    _ = write_bytes("deaf", "look\n".repeat(2000), 0s)
    _ = send("halfway", "grow f")
    _ = send("endless", "x".repeat(5000))
    close("gone")

    _ = play_inlets(["ann", "bob"])
    expect send("cy", "rooms\n").ends_with("lab: bob, ann\n")
  })
}

test "a player who has typed half a line still hears the game, and can finish it later"
    with scenarios {
  with_server(turn_seconds: 3600, () => {
    start_and_skip_opening(["ann", "bob"])
    expect send("bob", "inl") == ""
    wait(59m)
    _ = send("ann", "grow f10\n")
    expect turn_line(receive("bob")).starts_with("Your turn, bob (b):")

    wait(59m)
    expect send("bob", "et 3\n").starts_with("\nbob chooses inlet 3.\n")
  })
}

test "a player who is partway through an overlong line hears their game start, and stays in it"
    with scenarios {
  with_server(turn_seconds: 3600, () => {
    gather("lab", ["ann", "bob"])
    _ = send("bob", "x".repeat(300))
    _ = send("ann", "start\n")
    expect last_line(receive("bob")) == "Waiting for ann."

    wait(170m)  // Each of them misses a turn.
    expect last_line(send("ann", "inlet 7\n")) == "Waiting for bob."
    expect send("bob", "\n")
      .ends_with("inlet NUMBER.\nYou have 3600 seconds.\nRefused: That line is too long.\n")
  })
}

// Three pieces can make a line that's short, near the limit or far over it, and split it anywhere.
type PieceSize = Int where 0 <= it <= 400

test "however a line arrives, its sender hears the news meanwhile, and gets one reply" (
  sizes: [PieceSize; 3],
  has_cr: Bool,
) with scenarios {
  with_server(() => {
    gather("attic", ["di"])
    for size in sizes {
      expect send("di", " ".repeat(size)) == ""
      _ = send("ed", "join attic ed\nleave\n")
      expect receive("di")
        == "ed joins attic. Here now: di, ed.\nType start to begin.\ned leaves.\n"
    }

    expect send("di", if has_cr { "leave\r\n" } else { "leave\n" })
      == if sizes.sum() + "leave".size <= 256 {
        "You leave attic.\n"
      } else {
        "Refused: That line is too long.\n"
      }

    expect send("di", "hello\n") == "Refused: That isn't a command. Type help for the list.\n"
  })
}

test "a client that's silent for an hour loses its place" with scenarios {
  with_server(() => {
    gather("lab", ["ann"])
    wait(59m)
    gather("lab", ["bob"])
    _ = receive("ann")
    wait(2m)
    expect receive("bob") == "ann leaves.\n"
    expect receive("ann") == "You've been silent for an hour. Goodbye.\n"
  })
}

test "a player in a game can be silent for hours" with scenarios {
  with_server(turn_seconds: 3600, () => {
    start_and_skip_opening(["ann", "bob"])
    wait(170m)  // Each of them misses a turn.
    expect last_line(send("ann", "inlet 7\n")) == "Waiting for bob."
  })
}

test "a player who waited hours for a slow opponent can start the next game" with scenarios {
  with_server(turn_seconds: 3600, () => {
    start_and_skip_opening(["ann", "bob"])
    wait(2h)
    _ = send("ann", "leave\njoin lab ann\n")
    expect last_line(receive("bob")) == "Type start to begin."
    expect send("bob", "start\n").starts_with("The game begins.")
  })
}

type UnderAnHour = Int where 0 <= it <= 58       // in minutes
type UnderThreeHours = Int where 0 <= it <= 178  // Two silent players' game lasts three turns.

// How a client spends some time. None of these has an hour of silence outside a game.
type Spell =
  | speaks_after(UnderAnHour)
  | sits_through_game(starts_after: UnderAnHour, lasts: UnderThreeHours)

test "a client is dropped just when an hour has passed since its last line or game" (
  spells: [Spell; 4],
) with scenarios {
  with_server(turn_seconds: 3600, () => {
    gather("lab", ["ann"])
    for spell in spells {
      match spell {
        :speaks_after(minutes) => {
          wait(1m * minutes)
          expect send("ann", "rooms\n") == "lab: ann\n"
        }
        :sits_through_game(starts_after, lasts) => {
          wait(1m * starts_after)
          _ = send("bob", "join lab bob\nstart\n")
          wait(1m * lasts)
          close("bob")
          news = receive("ann")
          size = last_map(news).cells_of("ann").with_noun("cell", "cells")
          expect last_line(news) == "ann wins with {size}. Type start to play again."
        }
      }
    }

    wait(59m)
    expect receive("ann") == ""
    wait(2m)
    expect receive("ann") == "You've been silent for an hour. Goodbye.\n"
  })
}

test "when the clock ends a game of hours, both players have an hour from then" with scenarios {
  with_server(turn_seconds: 3600, () => {
    players = ["ann", "bob"]
    start_and_skip_opening(players)
    for _ in 0..3 {
      wait(59m)
      wait(1m)  // A long wait moves in jumps, which would blur the deadline.
    }

    expect receive("ann").ends_with("ann runs out of time again.\nYou leave lab.\n")
    expect receive("bob").contains("Game over")
    wait(59m)
    for player in players { expect receive(player) == "" }
    wait(2m)
    for player in players {
      expect receive(player) == "You've been silent for an hour. Goodbye.\n"
    }
  })
}

// ## Shutdown

test "a shutdown says goodbye, and doesn't wait for an idle client" with scenarios {
  with_server(() => {
    gather("lab", ["ann"])
    since = checkpoint()
    send_sigterm()
    expect receive("ann") == "The server is shutting down. Goodbye.\n"
    expect since.exit_codes() == [0]
  })
}

fn during_shutdown<T: Owned>(act: concurrent fn() -> T) -> T {
  (_, result) = tasks.all(send_sigterm, () => {
    wait(100ms)
    act()
  })

  result
}

test "a shutdown doesn't hand the game to a player who was partway through a line" with scenarios {
  with_server(() => {
    start_and_skip_opening(["ann", "bob"])
    _ = send("bob", "gro")
    _ = during_shutdown(() => send("ann", "look\n"))
    expect receive("bob") == "The server is shutting down. Goodbye.\n"
  })
}

test "no clock runs during a shutdown" with scenarios {
  with_server(turn_seconds: 2, () => {
    began = start_game(["ann", "bob"])

    // Half a line keeps each connection open into the shutdown, and past the deadline.
    type_in("ann", "loo")
    type_in("bob", "loo")
    wait_until(began + 1200)
    _ = glance("ann")
    _ = glance("bob")
    (of_ann, of_bob) = during_shutdown(() => {
      wait_until(began + 2500)
      (send("ann", "k\ngrow f10\n"), receive("bob"))
    })

    expect of_ann.contains("You have 1 second.\n\nann adds a cell at f10.\n")
    expect not of_ann.contains("runs out") and not of_bob.contains("runs out")
  })
}

test "no computer player moves during a shutdown" with scenarios {
  with_server(() => {
    gather("lab", ["ann"])
    _ = send("ann", "bot {each("easy", "hard")}\nstart\ngrow f")

    // Half a line keeps the connection open after the move.
    heard = during_shutdown(() => {
      write_bytes_until("ann", "10\nloo", 10s, so_far => so_far.is_closed()).bytes().utf8_lossy()
    })

    expect heard.starts_with("\nann adds a cell at f10.\n") and heard.count("A particle from") == 3
    expect heard.contains("Waiting for ") and not heard.contains("Turn 3 of 24")
  })
}

table Typing  | text: Str {
  nothing     | ""
  half_a_line | "loo"
  a_line      | "look\n"
  a_move      | "inlet 1\n"
}

test "whatever players type around a shutdown, none is told that another left or won" (
  before: [Typing; 3],
  during: [Typing; 3],
) with scenarios {
  with_server(() => {
    players = ["ann", "bob", "cy"]
    start_and_skip_opening(players)
    for i, player in players { _ = send(player, before[i].text) }

    heard = during_shutdown(() => tasks.map_index(3, i => {
      reply = write_bytes_until(players[i], during[i].text, 10s, so_far => so_far.is_closed())
      reply.bytes().utf8_lossy()
    }))

    for text in heard {
      expect not text.contains(" leaves.") and not text.contains("Game over")
      expect last_line(text) == "The server is shutting down. Goodbye."
    }
  })
}
