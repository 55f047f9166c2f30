import ../particles
import ../samples { grow_along, spot }

test "advice from an earlier turn, or for another seat, isn't given as a hint" {
  var state = empty_lobby(), tx = Tx.for_test()
  ids = [state.connect(), state.connect()]
  for who, id in ids { state.run(edit tx, id, :join("lab", "p{who}")) }
  state.run(edit tx, ids[0], :start)
  for id in ids { state.run(edit tx, id, :play(:inlet(1))) }

  board = copy state.rooms.at("lab").game?.dish else panic("the game goes on")
  other = each(Position { dish: dish.Dish.new(2), seat: 0 }, Position { dish: board, seat: 1 })
  expect state.hint(ids[0], strategy.advise(other)) fails NeedsAdvice { .. }
  expect state.hint(ids[0], strategy.advise(Position { dish: board, seat: 0 })) succeeds
}

test "covering the last inlet ends the game, and a leaver's crystal still turns to glass" {
  var state = empty_lobby(), tx = Tx.for_test(), board = dish.Dish.new(3)
  ids = List.filled_by(3, _ => state.connect())
  for who, name in ["ann", "bob", "cy"] { state.run(edit tx, ids[who], :join("lab", name)) }

  // Only inlet 6 is open, and ann has b13.
  grow_along(edit board, 0, "i7 h7 g7 g6 g5 g4 g3 g2 g1 f7 e7 d7 c7 b7 a7")
  grow_along(edit board, 0, "d8 d9 d10 d11 d12 d13 c13 b13")
  grow_along(edit board, 1, "m11 m10 m9 m8 m7 m6 m5 m4 m3 m2 m1 n7 o7 p7 q7 r7 s7")
  grow_along(edit board, 1, "m13 m14 m15 m16 m17 m18 m19 n13 o13 p13 q13 r13 s13")
  grow_along(edit board, 1, "l19 k19 j19 i19 h19 g19")
  expect particles.open_inlets(board, :any_inlet) == [6]
  state.rooms.at_to_edit("lab").game = game.game_in(board)

  state.run(edit tx, ids[2], :leave)
  for id in ids { _ = state.take_outbox(id) }
  state.run(edit tx, ids[0], :play(:grow(spot("a13"))))
  for id in ids[..2] {
    (news, ending) = state.take_outbox(id).text.cut_text("\nThe final dish:\n")
    expect news.lines() == [
      "",
      "ann adds a cell at a13.",
      "That covers the last inlet.",
      "cy's crystal turns to glass.",
    ]
    expect ending?.contains("c: cy (left), 0 cells") == true
  }
}

test "the same move in many games feeds a crystal as often as its players were shown" {
  var state = empty_lobby(), tx = Tx.for_test(), caught = 0
  for i in 0..1000 {
    ids = [state.connect(), state.connect()]
    state.run(edit tx, ids[0], :join("room{i}", "ann"))
    state.run(edit tx, ids[1], :join("room{i}", "bob"))
    state.run(edit tx, ids[0], :start)
    state.run(edit tx, ids[0], :play(:inlet(7)))

    news = state.take_outbox(ids[1]).text
    expect news.contains(" 79% chance")
    first = news.cut_text("A particle from inlet 7 sticks to ").1 else panic("no release")
    if first.starts_with("ann") { caught += 1 }
  }

  expect 735 < caught < 845  // The deviation is 13.
}
