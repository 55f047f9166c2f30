// How long a turn lasts, and what follows when it runs out of time.
import tasks
import server/scenarios { close, wait }
import ../../test/printed_map { last_map }
import ../main {
  gather, glance, last_line, play_inlets, read_until, receive, send, start_and_skip_opening,
  start_game, type_in, wait_until, with_server,
}

// How long to wait before a turn begins, in ms, so that its deadline falls anywhere between two of
// the timekeeper's ticks.
const tick_phases = [0, 10, 20, 30, 40, 50, 60, 70, 80, 90]

test "a player who never moves doesn't keep the other from playing on" with scenarios {
  with_server(() => {
    start_and_skip_opening(["ann", "bob"])
    _ = send("ann", "grow f10\n")
    wait(200s)
    expect receive("ann").contains("Your turn, ann (a):")
    expect send("ann", "inlet 7\n").starts_with("\nann chooses inlet 7.\n")
  })
}

test "the mover is told how long they have, as the turn begins and when they look" with scenarios {
  with_server(() => {
    began = start_game(["ann", "bob"])
    expect receive("ann").ends_with("inlet NUMBER.\nYou have 120 seconds.\n")
    expect last_line(receive("bob")) == "Waiting for ann."

    wait_until(began + 30_500)
    expect last_line(send("ann", each("look\n", "look 3\n"))) == "You have 90 seconds."
  })
}

test "a missed turn has a release into the dish as it stood, and the game goes on" with scenarios {
  with_server(turn_seconds: 2, () => {
    began = start_game(["ann", "bob"])
    wait_until(began + 1700)
    opening = glance("ann")
    expect not opening.contains("runs out") and not glance("bob").contains("runs out")

    wait_until(began + 2200)
    news = glance("ann")
    lines = news.lines()
    expect lines[1..3]
      == ["ann runs out of time.", "Before the release, the chances from any open inlet are:"]
    expect lines[3..23] == opening.lines()[3..23]
    expect last_map(opening).cells_of("ann") == 1 and opening.count(" 50% chance") == 2
    expect lines[23..26].all(line => line.starts_with("A particle from inlet "))
    expect lines[27].starts_with("Turn 2 of 24.") and lines[48..] == ["Waiting for bob."]
    expect last_map(news).cells_of("ann") + last_map(news).cells_of("bob") == 5

    theirs = glance("bob").lines()
    expect theirs[..48] == lines[..48] and theirs[48].starts_with("Your turn, bob (b):")
    expect theirs[49..] == ["You have 2 seconds."]
    expect send("ann", "grow f10\n") == "Refused: It isn't your turn.\n"
  })
}

test "looks, refusals, half a line and another's leaving add no time" with scenarios {
  with_server(turn_seconds: 4, () => {
    began = start_game(["ann", "bob", "cy"])
    for second in 0..3 {
      wait_until(began + second * 1000 + 500)
      expect send("ann", "look\ngrow a1\n").contains("Refused: ")
    }

    type_in("ann", "gro")
    wait_until(began + 3000)
    type_in("cy", "leave\n")
    expect last_line(receive("ann")) == "You have 1 second."
    wait_until(began + 3800)
    expect not glance("bob").contains("runs out")
    wait_until(began + 4200)
    expect glance("bob").starts_with("\nann runs out of time.\n")
  })
}

test "when the mover leaves, the next player has a whole turn" with scenarios {
  with_server(turn_seconds: 4, () => {
    began = start_game(["ann", "bob", "cy"])
    wait_until(began + 3000)
    type_in("ann", "leave\n")
    expect last_line(receive("bob")) == "You have 4 seconds."
    wait_until(began + 6000)
    expect send("bob", "inlet 1\n").starts_with("\nbob chooses inlet 1.\n")
  })
}

test "a player who runs out of time twice in a row leaves, and stays connected" with scenarios {
  with_server(turn_seconds: 2, () => {
    _ = start_game(["ann", "bob"])
    _ = send("ann", "grow f10\n")
    _ = read_until("ann", "bob runs out of time.\n")
    _ = send("ann", "inlet 7\n")

    news = read_until("ann", "Game over")
    expect news.starts_with("\nbob runs out of time again.\nbob leaves.\n\nThe final dish:\n")
    size = last_map(news).cells_of("ann")
    expect size + last_map(news).cells_of("bob") == 12
    expect news.contains("Game over: everyone else has left.\nann wins with {size} cells.")
    expect receive("bob").ends_with("\nbob runs out of time again.\nYou leave lab.\n")
    expect send("bob", "join attic bob\n").starts_with("bob joins attic.")
  })
}

test "a move between two misses keeps a player in the game" with scenarios {
  with_server(turn_seconds: 2, () => {
    _ = start_game(["ann", "bob"])
    _ = send("ann", "inlet 1\n")
    _ = read_until("ann", "bob runs out of time.\n")
    _ = send("ann", "inlet 2\n")
    _ = send("bob", "inlet 3\n")
    _ = send("ann", "inlet 4\n")

    news = read_until("ann", "bob runs out of time.\n")
    expect news.contains("Turn 7 of 24") and not news.contains("(left)")
    expect last_line(send("ann", "inlet 5\n")) == "Waiting for bob."
  })
}

test "the last turn can be missed, and that isn't held against the next game" with scenarios {
  with_server(turn_seconds: 2, () => {
    start_and_skip_opening(["ann", "bob"])
    expect play_inlets(["ann", "bob"], turns: 23).size == 23

    news = read_until("ann", "Game over")
    expect news.starts_with("\nbob runs out of time.\n") and news.count("A particle from") == 3
    (of_ann, of_bob) = (last_map(news).cells_of("ann"), last_map(news).cells_of("bob"))
    winner = if of_ann == of_bob {
      "ann and bob share"
    } else if of_ann > of_bob {
      "ann wins"
    } else {
      "bob wins"
    }

    expect news.contains("Game over: that was the last turn.\n{winner} ")

    _ = receive("bob")
    wait(5s)
    expect glance("ann") == "" and glance("bob") == ""
    _ = send("ann", "start\n")
    expect read_until("ann", "Turn 2 of 24").starts_with("\nbob runs out of time.\n")
  })
}

// What a player can do that isn't a move.
type Antic = looks | is_refused | types_half_a_line | types_on_and_on | stops_reading | leaves

type UnderATurn = Int where 0 <= it <= 115  // in seconds

test "whatever players do short of moving, a turn ends when it has had its time, and no sooner" (
  earlier_turn: UnderATurn,
  antics: [(Bool, Antic); 4],
) with scenarios {
  with_server(() => {
    // The turn is bob's. He and di get up to antics, while cy watches.
    start_and_skip_opening(["ann", "bob", "cy", "di"])
    wait(1s * earlier_turn)
    began = scenarios.now()
    type_in("ann", "inlet 1\n")

    // These come in the last minute, so that nobody is disconnected for not reading.
    for i, (is_bob, antic) in antics {
      wait_until(began + 70_000 + i * 16_000)
      player = if is_bob { "bob" } else { "di" }
      match antic {
        :looks => type_in(player, "look\n")
        :is_refused => type_in(player, "grow a1\n")
        :types_half_a_line => type_in(player, "gro")
        :types_on_and_on => type_in(player, "x".repeat(300))
        :stops_reading => type_in(player, "help\n".repeat(200))
        :leaves => type_in("di", "leave\n")
      }
    }

    wait_until(began + 119_800)
    before = glance("cy")
    expect before.contains("Turn 2 of 24") and not before.contains("Turn 3 of 24")
    wait_until(began + 120_800)
    expect glance("cy").contains("Turn 3 of 24")
  })
}

// How far from a deadline a line is sent, in ms. A scene's network takes 1 or 2 to deliver it, so
// src/game.tests has the very instant. The most is over a tick of the timekeeper's.
type Margin = Int where 2 <= it <= 150

test "a move is accepted right up to the deadline, and refused from then on" (margin: Margin)
    with scenarios {
  with_server(turn_seconds: 2, () => {
    offset = each(-margin, -2, 2, margin)
    wait(1ms * margin)  // The deadline can fall anywhere between two ticks.
    began = start_game(["ann", "bob"])
    _ = receive("ann")
    wait_until(began + 2000 + offset)

    reply = send("ann", "inlet 1\n")
    if offset < 0 {
      expect reply.starts_with("\nann chooses inlet 1.\n")
        and last_line(reply) == "Waiting for bob."
    } else {
      expect reply.starts_with("\nann runs out of time.\n")
      expect reply.ends_with("Waiting for bob.\nRefused: It isn't your turn.\n")
    }

    expect reply.count("A particle from") == 3
  })
}

test "a disconnection just after the deadline comes after the missed turn" with scenarios {
  with_server(turn_seconds: 2, () => {
    wait(1ms * each(tick_phases))
    began = start_game(["ann", "bob", "cy"])
    _ = receive("bob")
    wait_until(began + 2002)
    close("ann")

    (missed, left) = receive("bob").cut_text("ann leaves.\n")
    expect missed.starts_with("\nann runs out of time.\n") and missed.count("A particle from") == 3
    expect missed.contains("\nTurn 2 of 24.")
    expect left?.starts_with("\nTurn 2 of 24.") == true
    expect send("bob", "inlet 1\n").contains(".\nann's crystal turns to glass.\n\nTurn 3 of 24.")
  })
}

test "the turn after a computer player's has its full time" with scenarios {
  with_server(turn_seconds: 2, () => {
    _ = send("ann", "join lab ann\nbot hard\nstart\n")
    wait(1ms * each(tick_phases))
    type_in("ann", "inlet 1\n")
    _ = read_until("ann", "\nhard1 ")
    moved_at = scenarios.now() - 100  // A read ends that long after the last text that it gets.

    wait_until(moved_at + 1980)
    reply = send("ann", "inlet 5\n")
    expect reply.starts_with("\nann chooses inlet 5.\n") and not reply.contains("runs out")
  })
}

test "a late move counts for the turn that's under way when it's read" with scenarios {
  with_server(turn_seconds: 1, () => {
    is_against_bot = each(true, false)
    gather("lab", ["ann"])
    if is_against_bot { _ = send("ann", "bot hard\n") } else { gather("lab", ["bob"]) }
    began = scenarios.now()
    _ = send("ann", "start\n")
    wait_until(began + 1400)

    news = send("ann", "inlet 3\n")
    expect news.starts_with("\nann runs out of time.\n")
    if is_against_bot {
      (before, after) = news.cut_text("\nTurn 3 of 24.")
      expect before.contains("Waiting for hard1.\n\nhard1 ") and not news.contains("Refused")
      expect after?.contains("You have 1 second.\n\nann chooses inlet 3.\n") == true
    } else {
      expect news.ends_with("Waiting for bob.\nRefused: It isn't your turn.\n")
    }
  })
}

test "a turn ends once, when a move, a leaving and the clock all come together" with scenarios {
  with_server(turn_seconds: 2, () => {
    began = start_game(["ann", "bob", "cy", "di"])
    _ = receive("bob")
    (of_ann, is_closed) = (each("inlet 1\n", "leave\n", "inlet 1\nleave\n", ""), each(false, true))
    wait_until(began + each(1999, 2000, 2001))
    _ = simulate(
      only: [],
      () => tasks.all(
        () => {
          type_in("ann", of_ann)
          if is_closed { close("ann") }
        },
        () => close("di"),
        () => type_in("cy", "look\n"),
      ),
    )

    wait(500ms)
    news = receive("bob")
    first_turn = news.cut_text("Turn 2 of 24").0
    endings = ["ann chooses", "ann runs out", "ann leaves"].sum(ending => first_turn.count(ending))
    expect endings == 1 and not news.contains("Turn 3 of 24")
    expect news.count("A particle from") == if first_turn.contains("ann leaves") { 0 } else { 3 }
    expect last_line(news) == "You have 2 seconds."
  })
}
