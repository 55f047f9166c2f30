// Plays many whole games at once on the built server, over real sockets, beside a client that has
// stopped reading. Then it lets the real clock end as many. The program's path is in PROGRAM, and a
// free port in PORT.
import exec
import net
import settings
import tasks

const room_count = 50
const players_per_room = 4

// Reads up to the end of the first message whose last line has one of these endings.
fn read_until(client: net.Conn, endings: [Str]) -> Text {
  var seen = ""
  while not endings.any(ending => seen.ends_with(ending)) {
    seen.add((client.next() else panic("the server hung up after: {seen}")).utf8_lossy())
  }

  seen
}

// Tries the inlets in order, until one is open, and returns what the mover is told.
fn take_turn(client: net.Conn, next_player: Str) -> Text {
  for inlet in 1..=8 {
    client.add("inlet {inlet}\n".bytes)
    reply = read_until(client, ["Waiting for {next_player}.\n", "play again.\n", "that inlet.\n"])
    if not reply.ends_with("that inlet.\n") { return reply }
  }

  panic("the game went on with every inlet covered")
}

fn play_game(port: net.Port, room: Int) {
  var clients = List<net.Conn>()
  for seat in 0..players_per_room {
    client = net.connect("127.0.0.1", port)
    client.add("join room{room} p{seat}\n".bytes)
    _ = read_until(client, ["Wait for another player.\n", "Type start to begin.\n"])
    clients.push(client)
  }

  clients[0].add("start\n".bytes)
  for turn in 0..24 {
    client = clients[turn % players_per_room]
    _ = read_until(client, [" seconds.\n"])
    reply = take_turn(client, "p{(turn + 1) % players_per_room}")
    if not reply.contains("Before the release") { panic("no forecast in: {reply}") }
    if reply.contains("Game over") { return }
  }

  panic("the game outlasted its turns")
}

// Asks for some 20 MB of help, which is more than a socket holds, and reads none of it.
fn stop_reading(port: net.Port) -> net.Conn {
  client = net.connect("127.0.0.1", port)
  client.add("help\n".repeat(20_000).bytes)
  client
}

// Nobody moves, so the clock ends the game in three turns. The first player doesn't read them, and
// in room 0 has filled their socket.
fn sit_through_game(port: net.Port, room: Int) {
  (stalled, watcher) = (net.connect("127.0.0.1", port), net.connect("127.0.0.1", port))
  stalled.add("join room{room} p0\n".bytes)
  _ = read_until(stalled, ["Wait for another player.\n"])

  began = Clock.monotonic()
  watcher.add("join room{room} p1\nstart\n".bytes)
  _ = read_until(watcher, ["Waiting for p0.\n"])
  var heard_at = Clock.monotonic()
  if room == 0 { stalled.add("help\n".repeat(20_000).bytes) }

  for turn, ending in ["You have 1 second.\n", "Waiting for p0.\n", "play again.\n"] {
    news = read_until(watcher, [ending])
    now = Clock.monotonic()
    if not news.contains(" runs out of time") { panic("no turn was missed in: {news}") }
    if now - began < 1s * (turn + 1) { panic("a turn ended early") }
    if now - heard_at > 2s { panic("a turn of 1s took {now - heard_at}") }
    heard_at = now
  }

  if stalled.next() is none { panic("the stalled client was sent nothing") }
}

fn with_server<E>(turn_seconds: Int, act: fn(net.Port) fails E) {
  program = Env.get("PROGRAM") else panic("PROGRAM isn't set")
  port = settings.port("PORT") else panic("PORT isn't set")
  command =
    exec.any_program(program, ["--listen", "127.0.0.1:{port}", "--turn-seconds", "{turn_seconds}"])
  :started(server) = exec.start(command, exec.Start { output: :pipe, error: :inherit })
    else panic("the server didn't start")
  if Exec.stream(server, :output)?.next() is none { panic("the server didn't start") }

  _ = tasks.limit_waits(50s, () => act(port))
  if exec.stop(server, :term, 10s) is not :exited(0) { panic("the server didn't stop cleanly") }
}

fn main() {
  with_server(120, port => {
    stalled = stop_reading(port)
    _ = tasks.map_index(room_count, room => play_game(port, room))

    // Reading only now keeps its end of the connection open until the games are over.
    if stalled.next() is none { panic("the stalled client was sent nothing") }
  })

  with_server(1, port => {
    _ = tasks.map_index(room_count, room => sit_through_game(port, room))
  })
}
