// Starting a game, looking, moving, and playing it to its end.
import tasks
import server/scenarios { close }
import ../main {
  gather, last_line, play_inlets, receive, send, start_and_skip_opening, turn_line, with_server,
}

test "a game needs a room and two players, and can't be joined once it starts" with scenarios {
  with_server(() => {
    expect send("ann", "start\n").ends_with("Refused: Join a room first: join ROOM NAME\n")
    gather("lab", ["ann"])
    expect send("ann", "start\n") == "Refused: A game needs at least two players.\n"
    expect send("ann", "grow f10\n").starts_with("Refused: No game is under way.")

    gather("lab", ["bob"])
    expect last_line(send("bob", "start\n")) == "Waiting for ann."
    expect turn_line(receive("ann")).starts_with("Your turn, ann (a):")
    expect send("bob", "start\n") == "Refused: That room's game has already started.\n"
    expect send("cy", "join lab cy\n").ends_with("Refused: That room's game has already started.\n")
  })
}

test "looking, asking for a hint and moving each need a room, and a game in it" with scenarios {
  with_server(() => {
    lines = ["look", "look 3", "hint", "grow f10", "baffle c4", "inlet 3"]
    _ = receive("ann")
    for line in lines {
      expect send("ann", "{line}\n") == "Refused: Join a room first: join ROOM NAME\n"
    }

    gather("lab", ["ann"])
    for line in lines {
      expect send("ann", "{line}\n") == "Refused: No game is under way. Type start to begin one.\n"
    }
  })
}

test "everyone sees the forecast before the release, and the new dish after it" with scenarios {
  with_server(() => {
    start_and_skip_opening(["ann", "bob"])
    mine = send("ann", "inlet 7\n").lines()
    theirs = receive("bob").lines()

    expect mine[1..3]
      == ["ann chooses inlet 7.", "Before the release, the chances from inlet 7 are:"]
    expect mine[4].ends_with("a: ann, 1 cell") and mine[5].ends_with(" 79% chance")
    expect mine[23..26].all(line => line.starts_with("A particle from inlet 7 sticks to "))
    expect mine[27] == "Turn 2 of 24. The chances from any open inlet are:"
    expect mine[..48] == theirs[..48]
    expect mine[48..] == ["Waiting for bob."] and theirs[48].starts_with("Your turn, bob (b):")
  })
}

test "a player can look at any open inlet's chances, without using a turn" with scenarios {
  with_server(() => {
    start_and_skip_opening(["ann", "bob"])
    expect send("bob", "look\n").count(" 50% chance") == 2

    preview = send("ann", "look 7\n")
    expect preview.starts_with("\nTurn 1 of 24. The chances from inlet 7 are:\n")
    expect turn_line(preview).starts_with("Your turn")
    expect receive("bob") == ""
    expect send("ann", "inlet 7\n").lines()[3..23] == preview.lines()[2..22]
  })
}

test "a player can look at an inlet's chances on another's turn" with scenarios {
  with_server(() => {
    start_and_skip_opening(["ann", "bob"])
    lines = send("bob", "look 3\n").lines()
    expect lines[1] == "Turn 1 of 24. The chances from inlet 3 are:"
    expect lines[2..22] == send("ann", "look 3\n").lines()[2..22]
    expect lines[22..] == ["Waiting for ann."]
  })
}

test "a player who leaves a game can't come back to it" with scenarios {
  with_server(() => {
    start_and_skip_opening(["ann", "bob", "cy"])
    expect send("bob", "leave\njoin lab bob\n")
      == "You leave lab.\nRefused: That room's game has already started.\n"
    expect last_line(send("ann", "inlet 1\n")) == "Waiting for cy."
  })
}

test "a refused move is told only to its player, who keeps the turn" with scenarios {
  with_server(() => {
    start_and_skip_opening(["ann", "bob"])
    expect send("bob", "grow n10\n") == "Refused: It isn't your turn.\n"
    expect send("ann", "grow n10\n")
      == "Refused: A new cell has to share a side with your crystal.\n"
    expect send("ann", "baffle l1 l3\nbaffle l1 m2\n").contains("Refused: It isn't your turn.")
    _ = receive("bob")

    expect send("bob", "baffle m2\n")
      == "Refused: That baffle would cut an inlet off from every crystal.\n"
    expect receive("ann") == ""
    expect send("bob", "baffle c4\n").starts_with("\nbob sets a baffle at c4.\n")
  })
}

test "a move out of turn is refused for that, whatever else is wrong with it" with scenarios {
  with_server(() => {
    start_and_skip_opening(["ann", "bob"])
    for (move, reason) in [
      ("baffle c4 c7", "A baffle is 1 to 3 spots in one row or column."),
      ("baffle c4 d5", "A baffle is 1 to 3 spots in one row or column."),
      ("grow a1", "That's outside the dish."),
    ] {
      expect send("ann", "{move}\n") == "Refused: {reason}\n"
      expect send("bob", "{move}\n") == "Refused: It isn't your turn.\n"
    }
  })
}

test "when everyone moves at once, the turns still go in order" with scenarios {
  with_server(() => {
    players = ["ann", "bob", "cy"]
    start_and_skip_opening(players)
    replies = simulate(only: [], () => tasks.map(players, player => send(player, "inlet 1\n")))

    movers = replies[0].lines().filter_map(line => line.strip_suffix(" chooses inlet 1."))
    expect movers.size >= 1 and movers == players[..movers.size]
  })
}

test "a game is played to its end, and someone else opens the next" with scenarios {
  with_server(() => {
    start_and_skip_opening(["ann", "bob"])
    _ = send("ann", "grow f10\n")
    heard = play_inlets(["bob", "ann"])
    (seen, turns) = (heard[heard.size - 1], 1 + heard.size)
    expect seen.contains(
      if turns == 24 { "that was the last turn" } else { "every inlet is covered" }
    )
    expect seen.ends_with("Type start to play again.\n")
    expect send("ann", "start\n").contains("The order of play is bob, ann.")
  })
}

test "in a room's second game, each player has their new seat's turn and crystal" with scenarios {
  with_server(() => {
    start_and_skip_opening(["ann", "bob", "cy"])
    _ = play_inlets(["ann", "bob", "cy"])

    opening = send("ann", "start\n")
    expect opening.starts_with(
      "The game begins. The order of play is bob, cy, ann.\n\nTurn 1 of 24."
    )
    expect ["a: bob, 1 cell", "b: cy, 1 cell", "c: ann, 1 cell"].all(line => opening.contains(line))
    expect last_line(opening) == "Waiting for bob."
    expect send("ann", "grow j6\n") == "Refused: It isn't your turn.\n"
    expect turn_line(receive("bob")).starts_with("Your turn, bob (a):")

    // Bob had the seed at m12, and now has the one at j7.
    expect send("bob", "grow n12\n")
      == "Refused: A new cell has to share a side with your crystal.\n"
    grown = send("bob", "grow j6\n").lines()
    expect grown[1] == "bob adds a cell at j6." and grown[4].ends_with("a: bob, 2 cells")
    expect turn_line(receive("cy")).starts_with("Your turn, cy (b):")

    close("cy")
    news = receive("ann")
    expect news.contains("b: cy (left)") and turn_line(news).starts_with("Your turn, ann (c):")
    expect send("ann", "baffle c4 e4\n").starts_with("\nann sets a baffle from c4 to e4.\n")
    expect turn_line(receive("bob")).starts_with("Your turn, bob (a):")
  })
}

test "a game goes on without a player who disconnects, until one is left" with scenarios {
  with_server(() => {
    start_and_skip_opening(["ann", "bob", "cy"])
    close("ann")
    news = receive("bob")
    expect news.starts_with("ann leaves.\n") and news.contains("a: ann (left), 0 cells")
    expect turn_line(news).starts_with("Your turn, bob (b):")

    close("bob")
    expect receive("cy").ends_with(
      "Game over: everyone else has left.\ncy wins with 1 cell. Type start to play again.\n"
    )
  })
}
