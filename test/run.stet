// Plays many whole games at once on the built server, over real sockets, beside a client that has
// stopped reading. The program's path is in PROGRAM, and a free port in PORT.
import exec
import net
import settings
import tasks

const room_count = 50
const players_per_room = 4

// Reads up to the end of the first message whose last line has one of these endings.
fn read_until(client: net.Conn, endings: [Str]) -> Text {
  var seen = ""
  while not endings.any(ending => seen.ends_with(ending)) {
    seen.add((client.next() else panic("the server hung up after: {seen}")).utf8_lossy())
  }

  seen
}

// Tries the inlets in order, until one is open, and returns what the mover is told.
fn take_turn(client: net.Conn, next_player: Str) -> Text {
  for inlet in 1..=8 {
    client.add("inlet {inlet}\n".bytes)
    reply = read_until(client, ["Waiting for {next_player}.\n", "play again.\n", "that inlet.\n"])
    if not reply.ends_with("that inlet.\n") { return reply }
  }

  panic("the game went on with every inlet covered")
}

fn play_game(port: net.Port, room: Int) {
  var clients = List<net.Conn>()
  for seat in 0..players_per_room {
    client = net.connect("127.0.0.1", port)
    client.add("join room{room} p{seat}\n".bytes)
    _ = read_until(client, ["Wait for another player.\n", "Type start to begin.\n"])
    clients.push(client)
  }

  clients[0].add("start\n".bytes)
  for turn in 0..24 {
    client = clients[turn % players_per_room]
    _ = read_until(client, [" seconds.\n"])
    reply = take_turn(client, "p{(turn + 1) % players_per_room}")
    if not reply.contains("Before the release") { panic("no forecast in: {reply}") }
    if reply.contains("Game over") { return }
  }

  panic("the game outlasted its turns")
}

// Asks for some 20 MB of help, which is more than a socket holds, and reads none of it.
fn stop_reading(port: net.Port) -> net.Conn {
  client = net.connect("127.0.0.1", port)
  client.add("help\n".repeat(20_000).bytes)
  client
}

fn main() {
  program = Env.get("PROGRAM") else panic("PROGRAM isn't set")
  port = settings.port("PORT") else panic("PORT isn't set")
  command = exec.any_program(program, ["--listen", "127.0.0.1:{port}"])
  :started(server) = exec.start(command, exec.Start { output: :pipe, error: :inherit })
    else panic("the server didn't start")
  if Exec.stream(server, :output)?.next() is none { panic("the server didn't start") }

  _ = tasks.limit_waits(50s, () => {
    stalled = stop_reading(port)
    _ = tasks.map_index(room_count, room => play_game(port, room))

    // Reading only now keeps its end of the connection open until the games are over.
    if stalled.next() is none { panic("the stalled client was sent nothing") }
  })

  if exec.stop(server, :term, 10s) is not :exited(0) { panic("the server didn't stop cleanly") }
}
