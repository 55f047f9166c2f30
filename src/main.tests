// How a scene runs the real main on a simulated network and clock, where a wait takes no time and a
// race can be repeated. The scenes themselves are in src/scenes, by topic.
import tasks
import server/scenarios { checkpoint, close, send_sigterm, wait, write_bytes, write_bytes_until }
import ../test/printed_map { last_map }

// With no `turn_seconds`, the server isn't given that option.
pub fn with_server(turn_seconds: Int? = none, scenario: fn()) {
  var settings: List<Text> = ["--listen", "127.0.0.1:8090"]
  if turn_seconds is some(seconds) { settings += ["--turn-seconds", "{seconds}"] }
  scenarios.run(main, settings: settings.map(word => word[..]), scenario)
}

// ## Typing and reading
// A connection opens when its name is first used, and stays open.

// Returns what arrives within a second, along with whatever was unread.
pub fn send(connection: Str, text: Str) -> Text {
  write_bytes(connection, text, 1s).bytes().utf8_lossy()
}

pub fn receive(connection: Str) -> Text { send(connection, "") }

// Each of these takes 100 ms at most, where `send` and `receive` can take a second. `type_in`
// throws away whatever was unread.
pub fn type_in(connection: Str, text: Str) { _ = write_bytes(connection, text, 0s) }

pub fn glance(connection: Str) -> Text { write_bytes(connection, "", 1ms).bytes().utf8_lossy() }

// Reads until this text comes, which it should within a turn of two seconds.
pub fn read_until(connection: Str, text: Str) -> Text {
  reply = write_bytes_until(connection, "", 3s, so_far => so_far.bytes().contains(text))
  expect reply.bytes().contains(text)
  reply.bytes().utf8_lossy()
}

// Afterward, none of these has anything left to read.
pub fn skip_news(connections: [Str]) {
  for connection in connections { _ = receive(connection) }
}

// A scene's time is in ms.
pub fn wait_until(time: Int) {
  expect scenarios.now() <= time
  wait(1ms * (time - scenarios.now()))
}

pub fn last_line(text: Str) -> Text { text.lines().last() else "" }

// The line before the one that ends this text by saying how much time is left.
pub fn turn_line(text: Str) -> Text {
  expect last_line(text).starts_with("You have ")
  text.lines().last_items(2)[0]
}

// ## Playing
// Each player has a connection of the same name.

pub fn gather(room: Str, players: [Str]) {
  for player in players { _ = send(player, "join {room} {player}\n") }
  skip_news(players)
}

// Returns when the game began, with its opening still unread.
pub fn start_game(players: [Str], room: Str = "lab") -> Int {
  gather(room, players)
  began = scenarios.now()
  type_in(players[0], "start\n")
  began
}

pub fn start_and_skip_opening(players: [Str], room: Str = "lab") {
  _ = start_game(players, room)
  skip_news(players)
}

// The players choose open inlets, in this order, until the game ends or they've played this many
// turns. Returns what the first of them read in each turn.
pub fn play_inlets(players: [Str], turns: Int? = none) -> List<Text> {
  var seen = send(players[0], "look\n"), heard = List<Text>()
  while not seen.contains("Game over: ") and heard.size != turns {
    mover = players[heard.size % players.size]
    inlet = last_map(seen).open_inlets().first() else panic("the game should be over")
    reply = send(mover, "inlet {inlet}\n")
    expect reply.starts_with("\n{mover} chooses inlet {inlet}.\n")
    seen = players.map(player => if player == mover { reply } else { receive(player) })[0]
    heard.push(seen)
    expect heard.size <= 24
  }

  heard
}

// Sends text, and reads on for as long as the game is waiting for a computer player.
pub fn send_and_await_bots(connection: Str, text: Str) -> Text {
  var seen = send(connection, text)
  while ["easy", "hard"].any(level => last_line(seen).starts_with("Waiting for {level}")) {
    news = receive(connection)
    expect news != ""
    seen += news
  }

  seen
}

// ## Starting up

test "a turn's time is 1 to 3600 seconds" with scenarios {
  scenarios.run(main, autostart: false, () => {
    seconds = each("0", "3601", "soon", "-1", "1.5", "2s")
    result = scenarios.run_command("--listen 127.0.0.1:8090 --turn-seconds {seconds}")
    expect result.exit_code == 2 and result.stdout == ""
  })
}

// ## Connections

test "a blank, mistyped or overlong line leaves the connection open" with scenarios {
  with_server(() => {
    gather("lab", ["ann"])
    expect send("ann", " \n") == ""
    expect send("ann", "hello\n").starts_with("Refused: That isn't a command.")
    expect send("ann", "{"x".repeat(5000)}\njoin lab ann\n")
      == "Refused: That line is too long.\nRefused: You're already in a room.\n"
  })
}

test "a mistyped spot, inlet or name is refused for that, whoever sends it" with scenarios {
  with_server(() => {
    start_and_skip_opening(["ann", "bob"])
    _ = receive("outsider")
    for sender in ["ann", "bob", "outsider"] {
      expect send(sender, "grow t1\n") == "Refused: A spot is a column and a row, from a1 to s19.\n"
      expect send(sender, "inlet 0\n") == "Refused: An inlet is a number from 1 to 8.\n"
      expect send(sender, "join lab abcdefghijklm\n")
        == "Refused: A name is 1 to 12 letters or digits.\n"
    }
  })
}

test "help fits a terminal, and quit closes the connection" with scenarios {
  with_server(turn_seconds: 3600, () => {
    gather("lab", ["ann", "bob"])
    help = send("ann", "help\n").lines()
    expect 10 < help.size < 24 and help.all(line => line.size <= 80)
    expect help.any(line => line.starts_with("A turn has 3600 seconds on its clock."))
    for topic in [
      "bot easy",
      "bot hard",
      "dismiss NAME",
      "Type hint",
      "worth is",
      "times the fewest particles",
      "turns to glass unless an inlet needs it",
    ] {
      expect help.any(line => line.contains(topic))
    }

    reply = write_bytes("ann", "quit\nstart\n", 1s)
    expect reply.bytes() == "Goodbye.\n" and reply.is_closed()
    expect receive("bob") == "ann leaves.\n"
  })
}

test "a client that stops reading holds nobody up, and is dropped" with scenarios {
  with_server(() => {
    start_and_skip_opening(["ann", "bob"])
    _ = write_bytes("bob", "look\n".repeat(2000), 0s)
    expect send("ann", "grow f10\n").starts_with("\nann adds a cell at f10.\n")

    wait(2m)
    expect receive("ann").contains("Game over: everyone else has left.")
  })
}

test "another game is played out while clients stall in every way" with scenarios {
  with_server(() => {
    start_and_skip_opening(["deaf", "halfway", "endless", "gone"], room: "attic")
    start_and_skip_opening(["ann", "bob"])
    _ = write_bytes("deaf", "look\n".repeat(2000), 0s)
    _ = send("halfway", "grow f")
    _ = send("endless", "x".repeat(5000))
    close("gone")

    _ = play_inlets(["ann", "bob"])
    expect send("cy", "rooms\n").ends_with("lab: bob, ann\n")
  })
}

test "a player who has typed half a line still hears the game, and can finish it later"
    with scenarios {
  with_server(turn_seconds: 3600, () => {
    start_and_skip_opening(["ann", "bob"])
    expect send("bob", "inl") == ""
    wait(59m)
    _ = send("ann", "grow f10\n")
    expect turn_line(receive("bob")).starts_with("Your turn, bob (b):")

    wait(59m)
    expect send("bob", "et 3\n").starts_with("\nbob chooses inlet 3.\n")
  })
}

test "a player who is partway through an overlong line hears their game start, and stays in it"
    with scenarios {
  with_server(turn_seconds: 3600, () => {
    gather("lab", ["ann", "bob"])
    _ = send("bob", "x".repeat(300))
    _ = send("ann", "start\n")
    expect last_line(receive("bob")) == "Waiting for ann."

    wait(170m)  // Each of them misses a turn.
    expect last_line(send("ann", "inlet 7\n")) == "Waiting for bob."
    expect send("bob", "\n")
      .ends_with("inlet NUMBER.\nYou have 3600 seconds.\nRefused: That line is too long.\n")
  })
}

// Three pieces can make a line that's short, near the limit or far over it, and split it anywhere.
type PieceSize = Int where 0 <= it <= 400

test "however a line arrives, its sender hears the news meanwhile, and gets one reply" (
  sizes: [PieceSize; 3],
  has_cr: Bool,
) with scenarios {
  with_server(() => {
    gather("attic", ["di"])
    for size in sizes {
      expect send("di", " ".repeat(size)) == ""
      _ = send("ed", "join attic ed\nleave\n")
      expect receive("di")
        == "ed joins attic. Here now: di, ed.\nType start to begin.\ned leaves.\n"
    }

    expect send("di", if has_cr { "leave\r\n" } else { "leave\n" })
      == if sizes.sum() + "leave".size <= 256 {
        "You leave attic.\n"
      } else {
        "Refused: That line is too long.\n"
      }

    expect send("di", "hello\n") == "Refused: That isn't a command. Type help for the list.\n"
  })
}

test "a client that's silent for an hour loses its place" with scenarios {
  with_server(() => {
    gather("lab", ["ann"])
    wait(59m)
    gather("lab", ["bob"])
    _ = receive("ann")
    wait(2m)
    expect receive("bob") == "ann leaves.\n"
    expect receive("ann") == "You've been silent for an hour. Goodbye.\n"
  })
}

test "a player in a game can be silent for hours" with scenarios {
  with_server(turn_seconds: 3600, () => {
    start_and_skip_opening(["ann", "bob"])
    wait(170m)  // Each of them misses a turn.
    expect last_line(send("ann", "inlet 7\n")) == "Waiting for bob."
  })
}

test "a player who waited hours for a slow opponent can start the next game" with scenarios {
  with_server(turn_seconds: 3600, () => {
    start_and_skip_opening(["ann", "bob"])
    wait(2h)
    _ = send("ann", "leave\njoin lab ann\n")
    expect last_line(receive("bob")) == "Type start to begin."
    expect send("bob", "start\n").starts_with("The game begins.")
  })
}

type UnderAnHour = Int where 0 <= it <= 58       // in minutes
type UnderThreeHours = Int where 0 <= it <= 178  // Two silent players' game lasts three turns.

// How a client spends some time. None of these has an hour of silence outside a game.
type Spell =
  | speaks_after(UnderAnHour)
  | sits_through_game(starts_after: UnderAnHour, lasts: UnderThreeHours)

test "a client is dropped just when an hour has passed since its last line or game" (
  spells: [Spell; 4],
) with scenarios {
  with_server(turn_seconds: 3600, () => {
    gather("lab", ["ann"])
    for spell in spells {
      match spell {
        :speaks_after(minutes) => {
          wait(1m * minutes)
          expect send("ann", "rooms\n") == "lab: ann\n"
        }
        :sits_through_game(starts_after, lasts) => {
          wait(1m * starts_after)
          _ = send("bob", "join lab bob\nstart\n")
          wait(1m * lasts)
          close("bob")
          news = receive("ann")
          size = last_map(news).cells_of("ann").with_noun("cell", "cells")
          expect last_line(news) == "ann wins with {size}. Type start to play again."
        }
      }
    }

    wait(59m)
    expect receive("ann") == ""
    wait(2m)
    expect receive("ann") == "You've been silent for an hour. Goodbye.\n"
  })
}

test "when the clock ends a game of hours, both players have an hour from then" with scenarios {
  with_server(turn_seconds: 3600, () => {
    players = ["ann", "bob"]
    start_and_skip_opening(players)
    for _ in 0..3 {
      wait(59m)
      wait(1m)  // A long wait moves in jumps, which would blur the deadline.
    }

    expect receive("ann").ends_with("ann runs out of time again.\nYou leave lab.\n")
    expect receive("bob").contains("Game over")
    wait(59m)
    for player in players { expect receive(player) == "" }
    wait(2m)
    for player in players {
      expect receive(player) == "You've been silent for an hour. Goodbye.\n"
    }
  })
}

// ## Shutdown

test "a shutdown says goodbye, and doesn't wait for an idle client" with scenarios {
  with_server(() => {
    gather("lab", ["ann"])
    since = checkpoint()
    send_sigterm()
    expect receive("ann") == "The server is shutting down. Goodbye.\n"
    expect since.exit_codes() == [0]
  })
}

fn during_shutdown<T: Owned>(act: concurrent fn() -> T) -> T {
  (_, result) = tasks.all(send_sigterm, () => {
    wait(100ms)
    act()
  })

  result
}

test "a shutdown doesn't hand the game to a player who was partway through a line" with scenarios {
  with_server(() => {
    start_and_skip_opening(["ann", "bob"])
    _ = send("bob", "gro")
    _ = during_shutdown(() => send("ann", "look\n"))
    expect receive("bob") == "The server is shutting down. Goodbye.\n"
  })
}

test "no clock runs during a shutdown" with scenarios {
  with_server(turn_seconds: 2, () => {
    began = start_game(["ann", "bob"])

    // Half a line keeps each connection open into the shutdown, and past the deadline.
    type_in("ann", "loo")
    type_in("bob", "loo")
    wait_until(began + 1200)
    _ = glance("ann")
    _ = glance("bob")
    (of_ann, of_bob) = during_shutdown(() => {
      wait_until(began + 2500)
      (send("ann", "k\ngrow f10\n"), receive("bob"))
    })

    expect of_ann.contains("You have 1 second.\n\nann adds a cell at f10.\n")
    expect not of_ann.contains("runs out") and not of_bob.contains("runs out")
  })
}

test "no computer player moves during a shutdown" with scenarios {
  with_server(() => {
    gather("lab", ["ann"])
    _ = send("ann", "bot {each("easy", "hard")}\nstart\ngrow f")

    // Half a line keeps the connection open after the move.
    heard = during_shutdown(() => {
      write_bytes_until("ann", "10\nloo", 10s, so_far => so_far.is_closed()).bytes().utf8_lossy()
    })

    expect heard.starts_with("\nann adds a cell at f10.\n") and heard.count("A particle from") == 3
    expect heard.contains("Waiting for ") and not heard.contains("Turn 3 of 24")
  })
}

table Typing  | text: Str {
  nothing     | ""
  half_a_line | "loo"
  a_line      | "look\n"
  a_move      | "inlet 1\n"
}

test "whatever players type around a shutdown, none is told that another left or won" (
  before: [Typing; 3],
  during: [Typing; 3],
) with scenarios {
  with_server(() => {
    players = ["ann", "bob", "cy"]
    start_and_skip_opening(players)
    for i, player in players { _ = send(player, before[i].text) }

    heard = during_shutdown(() => tasks.map_index(3, i => {
      reply = write_bytes_until(players[i], during[i].text, 10s, so_far => so_far.is_closed())
      reply.bytes().utf8_lossy()
    }))

    for text in heard {
      expect not text.contains(" leaves.") and not text.contains("Game over")
      expect last_line(text) == "The server is shutting down. Goodbye."
    }
  })
}
