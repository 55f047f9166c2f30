// What players read when the server shuts down.
import tasks
import server/scenarios { checkpoint, send_sigterm, wait, write_bytes_until }
import ../main {
  gather, glance, last_line, receive, send, start_and_skip_opening, start_game, type_in, wait_until,
  with_server,
}

fn during_shutdown<T: Owned>(act: concurrent fn() -> T) -> T {
  (_, result) = tasks.all(send_sigterm, () => {
    wait(100ms)
    act()
  })

  result
}

test "a shutdown says goodbye, and doesn't wait for an idle client" with scenarios {
  with_server(() => {
    gather("lab", ["ann"])
    since = checkpoint()
    send_sigterm()
    expect receive("ann") == "The server is shutting down. Goodbye.\n"
    expect since.exit_codes() == [0]
  })
}

test "a shutdown doesn't hand the game to a player who was partway through a line" with scenarios {
  with_server(() => {
    start_and_skip_opening(["ann", "bob"])
    _ = send("bob", "gro")
    _ = during_shutdown(() => send("ann", "look\n"))
    expect receive("bob") == "The server is shutting down. Goodbye.\n"
  })
}

test "no clock runs during a shutdown" with scenarios {
  with_server(turn_seconds: 2, () => {
    began = start_game(["ann", "bob"])

    // Half a line keeps each connection open into the shutdown, and past the deadline.
    type_in("ann", "loo")
    type_in("bob", "loo")
    wait_until(began + 1200)
    _ = glance("ann")
    _ = glance("bob")
    (of_ann, of_bob) = during_shutdown(() => {
      wait_until(began + 2500)
      (send("ann", "k\ngrow f10\n"), receive("bob"))
    })

    expect of_ann.contains("You have 1 second.\n\nann adds a cell at f10.\n")
    expect not of_ann.contains("runs out") and not of_bob.contains("runs out")
  })
}

test "no computer player moves during a shutdown" with scenarios {
  with_server(() => {
    gather("lab", ["ann"])
    _ = send("ann", "bot {each("easy", "hard")}\nstart\ngrow f")

    // Half a line keeps the connection open after the move.
    heard = during_shutdown(() => {
      write_bytes_until("ann", "10\nloo", 10s, so_far => so_far.is_closed()).bytes().utf8_lossy()
    })

    expect heard.starts_with("\nann adds a cell at f10.\n") and heard.count("A particle from") == 3
    expect heard.contains("Waiting for ") and not heard.contains("Turn 3 of 24")
  })
}

table Typing  | text: Str {
  nothing     | ""
  half_a_line | "loo"
  a_line      | "look\n"
  a_move      | "inlet 1\n"
}

test "whatever players type around a shutdown, none is told that another left or won" (
  before: [Typing; 3],
  during: [Typing; 3],
) with scenarios {
  with_server(() => {
    players = ["ann", "bob", "cy"]
    start_and_skip_opening(players)
    for i, player in players { _ = send(player, before[i].text) }

    heard = during_shutdown(() => tasks.map_index(3, i => {
      reply = write_bytes_until(players[i], during[i].text, 10s, so_far => so_far.is_closed())
      reply.bytes().utf8_lossy()
    }))

    for text in heard {
      expect not text.contains(" leaves.") and not text.contains("Game over")
      expect last_line(text) == "The server is shutting down. Goodbye."
    }
  })
}
