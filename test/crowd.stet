// The load in README.md: rooms of a person and three hard computer players, beside people who send
// `hint` without pause. It panics if a computer player's move or a hint takes over a second, or if
// a turn outlasts its time by more than one.
import net
import sockets { Sockets }
import tasks
import ./harness { Client, with_server }
import ./people { ask_for_hints, check_waits, play_against_bots }

const hinter_count = 100

// People take the addresses in turn, so with enough of them each has their own. The load lasts for
// one turn of this many seconds, which those who send `hint` sit through.
pub fn play(rooms: Int, addresses: Int, seconds: Int) {
  with_server(seconds, port => {
    end = Clock.monotonic() + 1s * (seconds + 1)
    (moves, sittings) = tasks.all(
      () => tasks.map_index(rooms, i => {
        play_against_bots(connect_from(i % addresses, port), "r{i}", :picks_inlets, end)
      }),
      () => tasks.map_index(hinter_count, i => {
        ask_for_hints(connect_from((rooms + i) % addresses, port), "h{i}", at_once: 1)
      }),
    )

    Console.print("{rooms} rooms, from {addresses.with_noun("address", "addresses")}:")
    check_waits("computer moves", moves)
    check_waits("hints", sittings.map(sitting => sitting.hints))
    check_waits("overdue turns", sittings.map(sitting => [sitting.turn - 1s * seconds]))
  })
}

// Connects from the loopback address that has this number.
fn connect_from(address: Int, port: net.Port) -> Client {
  host = net.any_host("127.1.{address / 250}.{address % 250 + 1}")
  :ok(socket) = Sockets.open(:ipv4) else panic("no socket could be opened")
  if Sockets.bind(socket, host, 0) is not :done { panic("address {address} couldn't be bound") }
  if Sockets.connect(socket, "127.0.0.1", port) is not :connected {
    panic("the server isn't there")
  }

  Client { socket }
}
