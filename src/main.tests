// These tests run the real main on a simulated network and clock, so a wait takes no time and a
// race can be repeated.
import tasks
import server/scenarios { checkpoint, close, send_sigterm, wait, write_bytes }

fn with_server(scenario: fn()) {
  scenarios.run(main, settings: ["--listen", "127.0.0.1:8090"], scenario)
}

// Sends text on the named connection, which stays open, and returns what arrives within a second.
fn send(connection: Str, text: Str) -> Text {
  write_bytes(connection, text, 1s).bytes().utf8_lossy()
}

fn receive(connection: Str) -> Text { send(connection, "") }

// Each player has a connection of the same name. Afterward, none has anything left to read.
fn gather(room: Str, players: [Str]) {
  for player in players { _ = send(player, "join {room} {player}\n") }
  for player in players { _ = receive(player) }
}

// ## Rooms

test "a room hears who comes and goes, and other rooms don't" with scenarios {
  with_server(() => {
    expect receive("ann").starts_with("Welcome to Copper in a Dish.")
    expect send("ann", "join lab ann\r\n") == "ann joins lab. Here now: ann.\n"
    gather("attic", ["cy"])

    _ = send("bob", "join lab bob\n")
    expect receive("ann") == "bob joins lab. Here now: ann, bob.\n"
    close("bob")
    expect receive("ann") == "bob leaves.\n"
    expect receive("cy") == ""
  })
}

test "a client has one place, under a name of its own" with scenarios {
  with_server(() => {
    gather("lab", ["ann"])
    expect send("ann", "join attic ann\n") == "Refused: You're already in a room.\n"
    expect send("bob", "join lab ANN\n").ends_with("Refused: Someone in that room has that name.\n")
  })
}

test "of five who join at once, four get in" with scenarios {
  with_server(() => {
    replies = simulate(only: [], () => tasks.map_index(5, i => send("p{i}", "join lab p{i}\n")))
    expect replies.count(reply => reply.ends_with("Refused: That room is full.\n")) == 1
  })
}

// ## Connections

test "a blank, mistyped or overlong line leaves the connection open" with scenarios {
  with_server(() => {
    gather("lab", ["ann"])
    expect send("ann", " \n") == ""
    expect send("ann", "hello\n").starts_with("Refused: That isn't a command.")
    expect send("ann", "{"x".repeat(5000)}\njoin lab ann\n")
      == "Refused: That line is too long.\nRefused: You're already in a room.\n"
  })
}

test "a client that's silent for an hour loses its place" with scenarios {
  with_server(() => {
    gather("lab", ["ann"])
    wait(59m)
    gather("lab", ["bob"])
    _ = receive("ann")
    wait(2m)
    expect receive("bob") == "ann leaves.\n"
    expect receive("ann") == "You've been silent for an hour. Goodbye.\n"
  })
}

test "a shutdown says goodbye, and doesn't wait for an idle client" with scenarios {
  with_server(() => {
    gather("lab", ["ann"])
    since = checkpoint()
    send_sigterm()
    expect receive("ann") == "The server is shutting down. Goodbye.\n"
    expect since.exit_codes() == [0]
  })
}
