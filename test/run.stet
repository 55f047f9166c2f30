// Plays many whole games at once on the built server, over real sockets, beside a client that has
// stopped reading. Then it lets the real clock end as many, and times computer players beside a
// flood of hints, and in a crowd.
import net
import tasks
import ./crowd
import ./harness { Client, connect, with_server }
import ./people { ask_for_hints, check_waits, play_against_bots }

const room_count = 50
const players_per_room = 4

// Tries the inlets in order, until one is open, and returns what the mover is told.
fn take_turn(edit client: Client, next_player: Str) -> Text {
  for inlet in 1..=8 {
    client.send("inlet {inlet}\n")
    reply = client.read_until(["Waiting for {next_player}.", "play again.", "that inlet."])
    if not reply.ends_with("that inlet.") { return reply }
  }

  panic("the game went on with every inlet covered")
}

fn play_game(port: net.Port, room: Int) {
  var clients = List<Client>()
  for seat in 0..players_per_room {
    var client = connect(port)
    client.send("join room{room} p{seat}\n")
    _ = client.read_until(["Wait for another player.", "Type start to begin."])
    clients.push(client)
  }

  clients[0].send("start\n")
  for turn in 0..24 {
    edit client = clients[turn % players_per_room]
    _ = client.read_until([" seconds."])
    reply = take_turn(edit client, "p{(turn + 1) % players_per_room}")
    if not reply.contains("Before the release") { panic("no forecast in: {reply}") }
    if reply.contains("Game over") { return }
  }

  panic("the game outlasted its turns")
}

// Asks for some 20 MB of help, which is more than a socket holds, and reads none of it.
fn stop_reading(port: net.Port) -> Client {
  client = connect(port)
  client.send("help\n".repeat(20_000))
  client
}

// Nobody moves, so the clock ends the game in three turns. The first player doesn't read them, and
// in room 0 has filled their socket.
fn sit_through_game(port: net.Port, room: Int) {
  var stalled = connect(port), watcher = connect(port)
  stalled.send("join room{room} p0\n")
  _ = stalled.read_until(["Wait for another player."])

  began = Clock.monotonic()
  watcher.send("join room{room} p1\nstart\n")
  _ = watcher.read_until(["Waiting for p0."])
  var heard_at = Clock.monotonic()
  if room == 0 { stalled.send("help\n".repeat(20_000)) }

  for turn, ending in ["You have 1 second.", "Waiting for p0.", "play again."] {
    news = watcher.read_until([ending])
    now = Clock.monotonic()
    if not news.contains(" runs out of time") { panic("no turn was missed in: {news}") }
    if now - began < 1s * (turn + 1) { panic("a turn ended early") }
    if now - heard_at > 2s { panic("a turn of 1s took {now - heard_at}") }
    heard_at = now
  }

  _ = stalled.next_line()  // This panics if it was sent nothing.
}

// One person keeps 2,000 hints waiting for the whole of a turn of two seconds, while 20 others
// follow hints against computer players for five.
fn play_beside_a_flood(port: net.Port) {
  end = Clock.monotonic() + 5s
  (flood, moves) = tasks.all(
    () => ask_for_hints(connect(port), "flood", at_once: 2000),
    () => tasks.map_index(
      20,
      i => play_against_bots(connect(port), "room{i}", :follows_hints, end),
    ),
  )

  Console.print("20 rooms, beside a flood of hints:")
  check_waits("computer moves", moves)
  if flood.hints.is_empty() { panic("no hint was answered") }
  if flood.turn < 2s or flood.turn > 3s { panic("a turn of 2s took {flood.turn}") }
}

fn main() {
  with_server(120, port => {
    var stalled = stop_reading(port)
    _ = tasks.map_index(room_count, room => play_game(port, room))

    // Reading only now keeps its end of the connection open until the games are over.
    _ = stalled.next_line()
  })

  with_server(1, port => {
    _ = tasks.map_index(room_count, room => sit_through_game(port, room))
  })

  with_server(2, play_beside_a_flood)
  crowd.play(rooms: 100, addresses: 200, seconds: 5)
}
