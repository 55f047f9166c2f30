// The load in README.md: rooms of a person and three hard computer players, beside people who send
// `hint` without pause. It panics if a computer player's move or a hint takes over a second, or if
// a turn outlasts its time by more than one.
import net
import sockets { Sockets }
import tasks
import ./harness { LineReader, with_server }
import ./printed_map { inlets_in_row }

const hinter_count = 100

// People take the addresses in turn, so with enough of them each has their own. The load lasts for
// one turn of this many seconds, which those who send `hint` sit through.
pub fn play(rooms: Int, addresses: Int, seconds: Int) {
  with_server(seconds, port => {
    end = Clock.monotonic() + 1s * (seconds + 1)
    (moves, sittings) = tasks.all(
      () => tasks.map_index(rooms, i => time_moves(connect(port, i % addresses), i, end)),
      () => tasks.map_index(
        hinter_count,
        i => time_hints(connect(port, (rooms + i) % addresses), i),
      ),
    )

    Console.print("{rooms} rooms, from {addresses.with_noun("address", "addresses")}:")
    check_waits("computer moves", moves)
    check_waits("hints", sittings.map(sitting => sitting.hints))
    check_waits("overdue turns", sittings.map(sitting => [sitting.turn - 1s * seconds]))
  })
}

// There's a list of waits for each person.
fn check_waits(what: Str, waits: [List<Duration>]) {
  if waits.any(own => own.is_empty()) { panic("someone got no {what}") }
  slowest = waits.flatten().max() else panic("the crowd has people in it")
  Console.print("  the longest wait in {waits.sum(own => own.size)} {what} was {slowest.ms()} ms")
  if slowest > 1s { panic("{what} took up to {slowest}") }
}

// Connects from the loopback address that has this number.
fn connect(port: net.Port, address: Int) -> LineReader {
  host = net.any_host("127.1.{address / 250}.{address % 250 + 1}")
  :ok(client) = Sockets.open(:ipv4) else panic("no socket could be opened")
  if Sockets.bind(client, host, 0) is not :done { panic("address {address} couldn't be bound") }
  if Sockets.connect(client, "127.0.0.1", port) is not :connected {
    panic("the server isn't there")
  }

  LineReader { client }
}

// Plays game after game by choosing open inlets, and returns how long each computer move took.
fn time_moves(take reader: LineReader, room: Int, end: MonotonicTime) -> List<Duration> {
  reader.client.add("join r{room} ann\nbot hard\nbot hard\nbot hard\nstart\n".bytes)
  var waits = List<Duration>(), turn_began = Clock.monotonic(), open = List<Int>()
  loop {
    line = reader.next_line()
    if line.starts_with("Refused") { panic("ann read: {line}") }
    match line.words().list() {
      ["Turn", ..] => open.clear()
      [row, ..] if row.to_int() is not none => open.append(inlets_in_row(line))
      ["Your", "turn,", ..] => reader.client.add("inlet {open[Random.below(open.size)]}\n".bytes)
      ["Waiting", ..] => turn_began = Clock.monotonic()
      [name, "adds" | "chooses", ..] if name != "ann" => {
        waits.push(Clock.monotonic() - turn_began)
        if Clock.monotonic() > end { return waits }
      }
      ["Game", "over:", ..] => reader.client.add("start\n".bytes)
      else => {}
    }
  }
}

// How long each hint took, and the whole turn.
data Sitting { hints: List<Duration>, turn: Duration }

// Asks for a hint whenever the last one has been answered, until the turn runs out of time.
fn time_hints(take reader: LineReader, room: Int) -> Sitting {
  began = Clock.monotonic()
  reader.client.add("join h{room} bob\nbot easy\nstart\n".bytes)
  var hints = List<Duration>(), asked: MonotonicTime? = none
  loop {
    line = reader.next_line()
    if line == "bob runs out of time." { return Sitting { hints, turn: Clock.monotonic() - began } }
    if not line.starts_with("You have ") { continue }
    now = Clock.monotonic()
    if asked is some(then) { hints.push(now - then) }
    asked = now
    reader.client.add("hint\n".bytes)
  }
}
