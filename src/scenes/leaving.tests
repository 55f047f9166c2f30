// What becomes of a leaver's crystal, and what the room is told of it.
import tasks
import server/scenarios { close, wait }
import ../../test/printed_map { last_map }
import ../main {
  glance, last_line, play_inlets, read_until, receive, send, skip_news, start_and_skip_opening,
  start_game, type_in, wait_until, with_server,
}

const glass_news = "ann's crystal turns to glass.\n"

const stay_news = "ann's crystal stays, since an open inlet leads to no other.\n"

// Plays six turns among ann, bob and cy, after which inlet 1 leads only to ann.
fn lead_inlet_1_to_ann() {
  players = ["ann", "bob", "cy"]
  start_and_skip_opening(players)
  moves = [
    "baffle i4 i6", "baffle k4 k6", "baffle i1 i3", "baffle k2 k3", "baffle l2 m2", "inlet 5",
  ]
  for turn, move in moves {
    expect not send(players[turn % 3], "{move}\n").contains("Refused")
    skip_news(players)
  }
}

// Ann leaves on her turn, while inlet 1 leads only to her.
fn leave_a_needed_crystal() {
  lead_inlet_1_to_ann()
  expect send("ann", "leave\n") == "You leave lab.\n"
  for player in ["bob", "cy"] {
    expect receive(player).starts_with("ann leaves.\n{stay_news}\nTurn 8 of 24.")
  }
}

test "a leaver's crystal turns to glass, and the others share its chance" with scenarios {
  with_server(() => {
    start_and_skip_opening(["ann", "bob", "cy"])
    expect send("ann", "leave\n") == "You leave lab.\n"
    for player in ["bob", "cy"] {
      news = receive(player)
      expect news.starts_with("ann leaves.\n{glass_news}\nTurn 2 of 24.")
      expect last_map(news).marked('#') == ["j7"]
      expect last_map(news).panel(0) == ["a: ann (left), 0 cells", "no chance", ""]
      expect last_map(news).panel(1) == ["b: bob, 1 cell", "50% chance", "tips m12 50%"]
      expect last_map(news).panel(2) == ["c: cy, 1 cell", "50% chance", "tips g12 50%"]
      expect last_map(send(player, "look\n")) == last_map(news)
    }

    expect send("bob", "grow j7\nbaffle j7\n") == "Refused: That spot isn't empty.\n".repeat(2)
  })
}

test "in a game of four, two crystals can turn to glass" with scenarios {
  with_server(() => {
    start_and_skip_opening(["ann", "bob", "cy", "di"])
    _ = send("ann", "quit\n")
    first = receive("di")
    expect first.starts_with("ann leaves.\n{glass_news}\nTurn 2 of 24.")
    expect last_map(first).marked('#') == ["g7"]
    expect [1, 2, 3].map(seat => last_map(first).panel(seat)[1])
      == ["36% chance", "28% chance", "36% chance"]

    _ = send("bob", "leave\n")
    second = receive("di")
    expect second.starts_with("bob leaves.\nbob's crystal turns to glass.\n\nTurn 3 of 24.")
    expect last_map(second).marked('#') == ["g7", "m7"]
    expect [2, 3].all(seat => last_map(second).panel(seat)[1] == "50% chance")
  })
}

test "one who goes on another's turn is glass from the next turn to the end of that game"
    with scenarios {
  with_server(() => {
    start_and_skip_opening(["ann", "bob", "cy"])
    _ = send("ann", "grow j6\n")
    close("ann")
    before = receive("cy")
    _ = send("bob", "inlet 3\n")
    after = receive("cy")

    caught =
      after.lines().filter_map(line => line.cut_text(" sticks to ann at ").1?.trim_suffix("."))
    expect last_map(after).marked('#').sorted()
      == (last_map(before).marked('a') + caught.map(at => "{at}")).sorted()
    expect ["j6", "j7"].all(at => last_map(after).marked('#').has(at))
    for mark in "bc".bytes {
      expect Set.of(last_map(after).marked(mark)).has_all(Set.of(last_map(before).marked(mark)))
    }

    expect before.contains("ann leaves.\n") and (before + after).count(glass_news) == 1
    expect after.contains(".\n{glass_news}\nTurn 3 of 24.")

    rest = play_inlets(["cy", "bob"]).join("")
    expect not rest.contains("sticks to ann") and not rest.contains(glass_news)
    expect last_map(rest).marked('#') == last_map(after).marked('#')

    fresh = send("bob", "start\n")
    expect "ab#".bytes.map(mark => last_map(fresh).marked(mark)) == [["g10"], ["m10"], []]
  })
}

test "the crystal of a player who runs out of time twice turns to glass" with scenarios {
  with_server(turn_seconds: 1, () => {
    _ = start_game(["ann", "bob", "cy"])
    _ = read_until("bob", "You have 1 second.\n")
    type_in("bob", "inlet 3\n")
    _ = read_until("cy", "You have 1 second.\n")
    type_in("cy", "inlet 6\n")
    before = read_until("bob", "Waiting for ann.\n")

    for player in ["bob", "cy"] {
      news = read_until(player, "Turn 5 of 24")
      expect news.contains(
        "\nann runs out of time again.\nann leaves.\n{glass_news}\nTurn 5 of 24."
      )
      expect last_map(news).marked('#') == last_map(before).marked('a')
        and last_map(news).marked('a').is_empty()
      expect last_line(news)
        == if player == "bob" { "You have 1 second." } else { "Waiting for bob." }
    }
  })
}

test "a hint keeps its chance when someone leaves before the move is made" with scenarios {
  with_server(() => {
    start_and_skip_opening(["ann", "bob", "cy"])
    [move, chance, _] = send("ann", "hint\n")
        .lines()[0]
        .split_in(ascii_set(":,"))
        .map(part => "{part}")
      else panic("that isn't a hint")
    close("cy")
    expect receive("ann").starts_with("cy leaves.\n\nTurn 1 of 24.")

    news = send("ann", "{move}\n")
    expect news.lines()[5].ends_with(chance)
    expect news.contains("cy's crystal turns to glass.\n\nTurn 2 of 24.")
  })
}

test "a crystal turns to glass once, however leavings, a move and the clock come together"
    with scenarios {
  with_server(turn_seconds: 2, () => {
    began = start_game(["ann", "bob", "cy", "di"])
    _ = receive("bob")
    of_ann = each("inlet 1\n", "leave\n", "")
    wait_until(began + each(1999, 2000, 2001))
    _ = simulate(only: [], () => tasks.all(() => type_in("ann", of_ann), () => close("di")))
    wait(500ms)
    heard = glance("cy")
    type_in("bob", "inlet 2\n")
    news = heard + read_until("cy", "Turn 3 of 24")

    (before, after) = news.cut_text("di's crystal turns to glass.\n")
    rest = after else panic("di's crystal is still there")
    expect before.contains("di leaves.\n") and not before.contains("di (left), 0 cells")
    expect not rest.contains("di's crystal") and not rest.contains("sticks to di")
    expect rest.count("d: di") == rest.count("d: di (left), 0 cells")
      and last_map(rest).marked('d') == []
    expect news.count(glass_news) == if of_ann == "leave\n" { 1 } else { 0 }
  })
}

test "a leaving that ends the game changes nothing in the dish" with scenarios {
  with_server(() => {
    start_and_skip_opening(["ann", "bob"])
    _ = send("ann", "leave\n")
    news = receive("bob")
    expect news.starts_with("ann leaves.\n\nThe final dish:\n") and not news.contains("turns to")
    expect last_map(news).marked('a') == ["g10"]
      and last_map(news).panel(0)[0] == "a: ann (left), 1 cell"
    expect last_line(news) == "bob wins with 1 cell. Type start to play again."
  })
}

test "each turn says why a leaver's crystal stays, until its inlet is covered" with scenarios {
  with_server(() => {
    leave_a_needed_crystal()
    players = ["bob", "cy"]
    var is_covered = false
    for turn in 0..5 {
      (mover, other) = (players[turn % 2], players[1 - turn % 2])
      expect not send(mover, "look\n").contains("ann's crystal")
      news = send(mover, "inlet {if is_covered { 2 + turn } else { 1 }}\n")
      covers = news.contains(" at m1, and covers the inlet.")
      expected = if is_covered { "" } else if covers { glass_news } else { stay_news }
      for heard in [news, receive(other)] {
        last_particle = heard.split_text("A particle from").last() else panic("there's no release")
        expect last_particle.cut('\n').1?.starts_with("{expected}\nTurn ") == true
        expect heard.count("ann's crystal") == expected.count("ann's crystal")
      }

      is_covered = is_covered or covers
      expect is_covered or turn < 2
    }
  })
}

test "a leaving that ends the game has no news of a crystal that stays" with scenarios {
  with_server(() => {
    leave_a_needed_crystal()
    _ = send("bob", "leave\n")
    news = receive("cy")
    expect news.starts_with("bob leaves.\n\nThe final dish:\n") and not news.contains("'s crystal")
    expect last_line(news).starts_with("cy wins with ")
  })
}

test "a missed turn says why a leaver's crystal stays, and one that's passed over doesn't"
    with scenarios {
  with_server(() => {
    leave_a_needed_crystal()
    expect send("bob", "inlet 3\n").count(stay_news) == 1
    wait(121s)
    news = receive("bob")
    expect news.starts_with("\ncy runs out of time.\n") and news.count(stay_news) == 1
    expect news.contains(".\n{stay_news}\nTurn 11 of 24.")
  })
}

test "a covered inlet can't be looked at or chosen, even once the crystal on it is glass"
    with scenarios {
  with_server(() => {
    players = ["ann", "bob", "cy"]
    refusal = "Refused: A crystal has covered that inlet.\n"
    lead_inlet_1_to_ann()
    var turn = 6, news = ""
    while not news.contains("sticks to ann at m1, and covers the inlet.") {
      news = send(players[turn % 3], "inlet 1\n")
      expect not news.contains("Refused")
      skip_news(players)
      turn += 1
    }

    for player in players { expect send(player, "look 1\n") == refusal }
    expect send(players[turn % 3], "inlet 1\n") == refusal

    _ = send("ann", "leave\n")
    if turn % 3 != 0 { _ = send(players[turn % 3], "inlet 5\n") }
    for player in players[1..] {
      expect last_map(send(player, "look\n")).marked('#').has("m1")
      expect send(player, "look 1\n") == refusal
    }
  })
}
