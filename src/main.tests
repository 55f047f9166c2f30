// How a scene runs the real main on a simulated network and clock, where a wait takes no time and a
// race can be repeated. The scenes themselves are in src/scenes, by topic.
import server/scenarios { wait, write_bytes, write_bytes_until }
import ../test/printed_map { last_map }

// With no `turn_seconds`, the server isn't given that option.
pub fn with_server(turn_seconds: Int? = none, scenario: fn()) {
  var settings: List<Text> = ["--listen", "127.0.0.1:8090"]
  if turn_seconds is some(seconds) { settings += ["--turn-seconds", "{seconds}"] }
  scenarios.run(main, settings: settings.map(word => word[..]), scenario)
}

// ## Typing and reading
// A connection opens when its name is first used, and stays open.

// Returns what arrives within a second, along with whatever was unread.
pub fn send(connection: Str, text: Str) -> Text {
  write_bytes(connection, text, 1s).bytes().utf8_lossy()
}

pub fn receive(connection: Str) -> Text { send(connection, "") }

// Each of these takes 100 ms at most, where `send` and `receive` can take a second. `type_in`
// throws away whatever was unread.
pub fn type_in(connection: Str, text: Str) { _ = write_bytes(connection, text, 0s) }

pub fn glance(connection: Str) -> Text { write_bytes(connection, "", 1ms).bytes().utf8_lossy() }

// Reads until this text comes, which it should within a turn of two seconds.
pub fn read_until(connection: Str, text: Str) -> Text {
  reply = write_bytes_until(connection, "", 3s, so_far => so_far.bytes().contains(text))
  expect reply.bytes().contains(text)
  reply.bytes().utf8_lossy()
}

// Afterward, none of these has anything left to read.
pub fn skip_news(connections: [Str]) {
  for connection in connections { _ = receive(connection) }
}

// A scene's time is in ms.
pub fn wait_until(time: Int) {
  expect scenarios.now() <= time
  wait(1ms * (time - scenarios.now()))
}

pub fn last_line(text: Str) -> Text { text.lines().last() else "" }

// The line before the one that ends this text by saying how much time is left.
pub fn turn_line(text: Str) -> Text {
  expect last_line(text).starts_with("You have ")
  text.lines().last_items(2)[0]
}

// ## Playing
// Each player has a connection of the same name.

pub fn gather(room: Str, players: [Str]) {
  for player in players { _ = send(player, "join {room} {player}\n") }
  skip_news(players)
}

// Returns when the game began, with its opening still unread.
pub fn start_game(players: [Str], room: Str = "lab") -> Int {
  gather(room, players)
  began = scenarios.now()
  type_in(players[0], "start\n")
  began
}

pub fn start_and_skip_opening(players: [Str], room: Str = "lab") {
  _ = start_game(players, room)
  skip_news(players)
}

// The players choose open inlets, in this order, until the game ends or they've played this many
// turns. Returns what the first of them read in each turn.
pub fn play_inlets(players: [Str], turns: Int? = none) -> List<Text> {
  var seen = send(players[0], "look\n"), heard = List<Text>()
  while not seen.contains("Game over: ") and heard.size != turns {
    mover = players[heard.size % players.size]
    inlet = last_map(seen).open_inlets().first() else panic("the game should be over")
    reply = send(mover, "inlet {inlet}\n")
    expect reply.starts_with("\n{mover} chooses inlet {inlet}.\n")
    seen = players.map(player => if player == mover { reply } else { receive(player) })[0]
    heard.push(seen)
    expect heard.size <= 24
  }

  heard
}

// Sends text, and reads on for as long as the game is waiting for a computer player.
pub fn send_and_await_bots(connection: Str, text: Str) -> Text {
  var seen = send(connection, text)
  while ["easy", "hard"].any(level => last_line(seen).starts_with("Waiting for {level}")) {
    news = receive(connection)
    expect news != ""
    seen += news
  }

  seen
}

// ## Starting up

test "a turn's time is 1 to 3600 seconds" with scenarios {
  scenarios.run(main, autostart: false, () => {
    seconds = each("0", "3601", "soon", "-1", "1.5", "2s")
    result = scenarios.run_command("--listen 127.0.0.1:8090 --turn-seconds {seconds}")
    expect result.exit_code == 2 and result.stdout == ""
  })
}
