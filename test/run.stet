// Plays many whole games at once on the built server, over real sockets, beside a client that has
// stopped reading. Then it lets the real clock end as many, and times computer players beside a
// flood of hints, and in a crowd.
import net
import tasks
import ./crowd
import ./harness { LineReader, with_server }

const room_count = 50
const players_per_room = 4

// Reads up to the end of the first message whose last line has one of these endings.
fn read_until(client: net.Conn, endings: [Str]) -> Text {
  var seen = ""
  while not endings.any(ending => seen.ends_with(ending)) {
    seen.add((client.next() else panic("the server hung up after: {seen}")).utf8_lossy())
  }

  seen
}

// Tries the inlets in order, until one is open, and returns what the mover is told.
fn take_turn(client: net.Conn, next_player: Str) -> Text {
  for inlet in 1..=8 {
    client.add("inlet {inlet}\n".bytes)
    reply = read_until(client, ["Waiting for {next_player}.\n", "play again.\n", "that inlet.\n"])
    if not reply.ends_with("that inlet.\n") { return reply }
  }

  panic("the game went on with every inlet covered")
}

fn play_game(port: net.Port, room: Int) {
  var clients = List<net.Conn>()
  for seat in 0..players_per_room {
    client = net.connect("127.0.0.1", port)
    client.add("join room{room} p{seat}\n".bytes)
    _ = read_until(client, ["Wait for another player.\n", "Type start to begin.\n"])
    clients.push(client)
  }

  clients[0].add("start\n".bytes)
  for turn in 0..24 {
    client = clients[turn % players_per_room]
    _ = read_until(client, [" seconds.\n"])
    reply = take_turn(client, "p{(turn + 1) % players_per_room}")
    if not reply.contains("Before the release") { panic("no forecast in: {reply}") }
    if reply.contains("Game over") { return }
  }

  panic("the game outlasted its turns")
}

// Asks for some 20 MB of help, which is more than a socket holds, and reads none of it.
fn stop_reading(port: net.Port) -> net.Conn {
  client = net.connect("127.0.0.1", port)
  client.add("help\n".repeat(20_000).bytes)
  client
}

// Nobody moves, so the clock ends the game in three turns. The first player doesn't read them, and
// in room 0 has filled their socket.
fn sit_through_game(port: net.Port, room: Int) {
  (stalled, watcher) = (net.connect("127.0.0.1", port), net.connect("127.0.0.1", port))
  stalled.add("join room{room} p0\n".bytes)
  _ = read_until(stalled, ["Wait for another player.\n"])

  began = Clock.monotonic()
  watcher.add("join room{room} p1\nstart\n".bytes)
  _ = read_until(watcher, ["Waiting for p0.\n"])
  var heard_at = Clock.monotonic()
  if room == 0 { stalled.add("help\n".repeat(20_000).bytes) }

  for turn, ending in ["You have 1 second.\n", "Waiting for p0.\n", "play again.\n"] {
    news = read_until(watcher, [ending])
    now = Clock.monotonic()
    if not news.contains(" runs out of time") { panic("no turn was missed in: {news}") }
    if now - began < 1s * (turn + 1) { panic("a turn ended early") }
    if now - heard_at > 2s { panic("a turn of 1s took {now - heard_at}") }
    heard_at = now
  }

  if stalled.next() is none { panic("the stalled client was sent nothing") }
}

// Plays game after game against three hard computer players for five seconds, by following hints.
fn play_against_bots(port: net.Port, room: Int) {
  var reader = LineReader { client: net.connect("127.0.0.1", port) }
  reader.client.add("join room{room} ann\nbot hard\nbot hard\nbot hard\nstart\n".bytes)
  began = Clock.monotonic()
  var turn_began = began, hinted: Text? = none
  loop {
    line = reader.next_line()
    now = Clock.monotonic()
    if line.starts_with("Refused") or line.contains("runs out") { panic("ann read: {line}") }
    match line.words().list() {
      ["Waiting", ..] => turn_began = now
      [name, "adds" | "chooses", ..] if name != "ann" and now - turn_began > 1s =>
        panic("{name} took {now - turn_began}")
      ["grow" | "inlet", ..] if hinted is none => hinted = line.cut(':').0
      ["Your", "turn,", ..] => reader.client.add("{hinted.take() else "hint"}\n".bytes)
      ["Game", "over:", ..] if now - began > 5s => return
      ["Game", "over:", ..] => reader.client.add("start\n".bytes)
      else => {}
    }
  }
}

// Keeps 2,000 hints waiting for their answers, for the whole of a turn of two seconds.
fn flood_with_hints(port: net.Port) {
  var reader = LineReader { client: net.connect("127.0.0.1", port) }, answers = 0
  began = Clock.monotonic()
  reader.client.add("join flood bob\nbot easy\nstart\n{"hint\n".repeat(2000)}".bytes)
  loop {
    line = reader.next_line()
    if line == "bob runs out of time." { break }
    if line.starts_with("grow h10: ") {
      reader.client.add("hint\n".bytes)
      answers += 1
    }
  }

  took = Clock.monotonic() - began
  if answers == 0 { panic("no hint was answered") }
  if took < 2s or took > 3s { panic("a turn of 2s took {took}") }
}

fn main() {
  with_server(120, port => {
    stalled = stop_reading(port)
    _ = tasks.map_index(room_count, room => play_game(port, room))

    // Reading only now keeps its end of the connection open until the games are over.
    if stalled.next() is none { panic("the stalled client was sent nothing") }
  })

  with_server(1, port => {
    _ = tasks.map_index(room_count, room => sit_through_game(port, room))
  })

  with_server(2, port => {
    _ = tasks.all(
      () => flood_with_hints(port),
      () => tasks.each_index(20, room => play_against_bots(port, room)),
    )
  })

  crowd.play(rooms: 100, addresses: 200, seconds: 5)
}
