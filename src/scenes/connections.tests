// Lines that are mistyped or come in pieces, and clients that stall or fall silent.
import server/scenarios { close, wait, write_bytes }
import ../../test/printed_map { last_map }
import ../main {
  gather, last_line, play_inlets, receive, send, start_and_skip_opening, turn_line, with_server,
}

test "a blank, mistyped or overlong line leaves the connection open" with scenarios {
  with_server(() => {
    gather("lab", ["ann"])
    expect send("ann", " \n") == ""
    expect send("ann", "hello\n").starts_with("Refused: That isn't a command.")
    expect send("ann", "{"x".repeat(5000)}\njoin lab ann\n")
      == "Refused: That line is too long.\nRefused: You're already in a room.\n"
  })
}

test "a mistyped spot, inlet or name is refused for that, whoever sends it" with scenarios {
  with_server(() => {
    start_and_skip_opening(["ann", "bob"])
    _ = receive("outsider")
    for sender in ["ann", "bob", "outsider"] {
      expect send(sender, "grow t1\n") == "Refused: A spot is a column and a row, from a1 to s19.\n"
      expect send(sender, "inlet 0\n") == "Refused: An inlet is a number from 1 to 8.\n"
      expect send(sender, "join lab abcdefghijklm\n")
        == "Refused: A name is 1 to 12 letters or digits.\n"
    }
  })
}

test "help fits a terminal, and quit closes the connection" with scenarios {
  with_server(turn_seconds: 3600, () => {
    gather("lab", ["ann", "bob"])
    help = send("ann", "help\n").lines()
    expect 10 < help.size < 24 and help.all(line => line.size <= 80)
    expect help.any(line => line.starts_with("A turn has 3600 seconds on its clock."))
    for topic in [
      "bot easy",
      "bot hard",
      "dismiss NAME",
      "Type hint",
      "worth is",
      "times the fewest particles",
      "turns to glass unless an inlet needs it",
    ] {
      expect help.any(line => line.contains(topic))
    }

    reply = write_bytes("ann", "quit\nstart\n", 1s)
    expect reply.bytes() == "Goodbye.\n" and reply.is_closed()
    expect receive("bob") == "ann leaves.\n"
  })
}

test "a client that stops reading holds nobody up, and is dropped" with scenarios {
  with_server(() => {
    start_and_skip_opening(["ann", "bob"])
    _ = write_bytes("bob", "look\n".repeat(2000), 0s)
    expect send("ann", "grow f10\n").starts_with("\nann adds a cell at f10.\n")

    wait(2m)
    expect receive("ann").contains("Game over: everyone else has left.")
  })
}

test "another game is played out while clients stall in every way" with scenarios {
  with_server(() => {
    start_and_skip_opening(["deaf", "halfway", "endless", "gone"], room: "attic")
    start_and_skip_opening(["ann", "bob"])
    _ = write_bytes("deaf", "look\n".repeat(2000), 0s)
    _ = send("halfway", "grow f")
    _ = send("endless", "x".repeat(5000))
    close("gone")

    _ = play_inlets(["ann", "bob"])
    expect send("cy", "rooms\n").ends_with("lab: bob, ann\n")
  })
}

test "a player who has typed half a line still hears the game, and can finish it later"
    with scenarios {
  with_server(turn_seconds: 3600, () => {
    start_and_skip_opening(["ann", "bob"])
    expect send("bob", "inl") == ""
    wait(59m)
    _ = send("ann", "grow f10\n")
    expect turn_line(receive("bob")).starts_with("Your turn, bob (b):")

    wait(59m)
    expect send("bob", "et 3\n").starts_with("\nbob chooses inlet 3.\n")
  })
}

test "a player who is partway through an overlong line hears their game start, and stays in it"
    with scenarios {
  with_server(turn_seconds: 3600, () => {
    gather("lab", ["ann", "bob"])
    _ = send("bob", "x".repeat(300))
    _ = send("ann", "start\n")
    expect last_line(receive("bob")) == "Waiting for ann."

    wait(170m)  // Each of them misses a turn.
    expect last_line(send("ann", "inlet 7\n")) == "Waiting for bob."
    expect send("bob", "\n")
      .ends_with("inlet NUMBER.\nYou have 3600 seconds.\nRefused: That line is too long.\n")
  })
}

// Three pieces can make a line that's short, near the limit or far over it, and split it anywhere.
type PieceSize = Int where 0 <= it <= 400

test "however a line arrives, its sender hears the news meanwhile, and gets one reply" (
  sizes: [PieceSize; 3],
  has_cr: Bool,
) with scenarios {
  with_server(() => {
    gather("attic", ["di"])
    for size in sizes {
      expect send("di", " ".repeat(size)) == ""
      _ = send("ed", "join attic ed\nleave\n")
      expect receive("di")
        == "ed joins attic. Here now: di, ed.\nType start to begin.\ned leaves.\n"
    }

    expect send("di", if has_cr { "leave\r\n" } else { "leave\n" })
      == if sizes.sum() + "leave".size <= 256 {
        "You leave attic.\n"
      } else {
        "Refused: That line is too long.\n"
      }

    expect send("di", "hello\n") == "Refused: That isn't a command. Type help for the list.\n"
  })
}

test "a client that's silent for an hour loses its place" with scenarios {
  with_server(() => {
    gather("lab", ["ann"])
    wait(59m)
    gather("lab", ["bob"])
    _ = receive("ann")
    wait(2m)
    expect receive("bob") == "ann leaves.\n"
    expect receive("ann") == "You've been silent for an hour. Goodbye.\n"
  })
}

test "a player in a game can be silent for hours" with scenarios {
  with_server(turn_seconds: 3600, () => {
    start_and_skip_opening(["ann", "bob"])
    wait(170m)  // Each of them misses a turn.
    expect last_line(send("ann", "inlet 7\n")) == "Waiting for bob."
  })
}

test "a player who waited hours for a slow opponent can start the next game" with scenarios {
  with_server(turn_seconds: 3600, () => {
    start_and_skip_opening(["ann", "bob"])
    wait(2h)
    _ = send("ann", "leave\njoin lab ann\n")
    expect last_line(receive("bob")) == "Type start to begin."
    expect send("bob", "start\n").starts_with("The game begins.")
  })
}

type UnderAnHour = Int where 0 <= it <= 58       // in minutes
type UnderThreeHours = Int where 0 <= it <= 178  // Two silent players' game lasts three turns.

// How a client spends some time. None of these has an hour of silence outside a game.
type Spell =
  | speaks_after(UnderAnHour)
  | sits_through_game(starts_after: UnderAnHour, lasts: UnderThreeHours)

test "a client is dropped just when an hour has passed since its last line or game" (
  spells: [Spell; 4],
) with scenarios {
  with_server(turn_seconds: 3600, () => {
    gather("lab", ["ann"])
    for spell in spells {
      match spell {
        :speaks_after(minutes) => {
          wait(1m * minutes)
          expect send("ann", "rooms\n") == "lab: ann\n"
        }
        :sits_through_game(starts_after, lasts) => {
          wait(1m * starts_after)
          _ = send("bob", "join lab bob\nstart\n")
          wait(1m * lasts)
          close("bob")
          news = receive("ann")
          size = last_map(news).cells_of("ann").with_noun("cell", "cells")
          expect last_line(news) == "ann wins with {size}. Type start to play again."
        }
      }
    }

    wait(59m)
    expect receive("ann") == ""
    wait(2m)
    expect receive("ann") == "You've been silent for an hour. Goodbye.\n"
  })
}

test "when the clock ends a game of hours, both players have an hour from then" with scenarios {
  with_server(turn_seconds: 3600, () => {
    players = ["ann", "bob"]
    start_and_skip_opening(players)
    for _ in 0..3 {
      wait(59m)
      wait(1m)  // A long wait moves in jumps, which would blur the deadline.
    }

    expect receive("ann").ends_with("ann runs out of time again.\nYou leave lab.\n")
    expect receive("bob").contains("Game over")
    wait(59m)
    for player in players { expect receive(player) == "" }
    wait(2m)
    for player in players {
      expect receive(player) == "You've been silent for an hour. Goodbye.\n"
    }
  })
}
