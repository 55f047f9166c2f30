import random
import ./dish { Dish }
import ./game { game_in }
import ./particles { Catch }
import ./samples { grow_along, new_game, outset, player_names, spot, walled_in }
import ./strategy { Position }
import ./protocol

fn report_of(game: Game, catches: [Catch]) -> Report {
  Report { dish: game.dish, entry: :any_inlet, prospects: forecast(game.dish, :any_inlet), catches }
}

test "a turn says where each particle came from, who caught it and where" {
  game = new_game(3)
  report = report_of(game, [
    Catch { inlet: 2, spot: spot("n12"), owner: 1 },
    Catch { inlet: 7, spot: spot("a7"), owner: 2 },
  ])

  lines = turn(game, 2, :baffle(spot("c6"), spot("c4")), report).lines().map(line => "{line}")
  expect lines[1..3] == [
    "cy sets a baffle from c6 to c4.",
    "Before the release, the chances from any open inlet are:",
  ]
  expect lines[23..] == [
    "A particle from inlet 2 sticks to bob at n12.",
    "A particle from inlet 7 sticks to cy at a7, and covers the inlet.",
  ]
}

test "a crystal's glass is told after the particle that covers the inlet that needed it" {
  var board = Dish.new(3), rng = random.new(1)
  grow_along(edit board, 0, "j6 j5 k5 l5 m5 m4 m3 m2 l2 l1")
  var game = game_in(board)
  _ = game.leave(0, outset)
  _ = game.play(1, :inlet(4), outset, edit rng)

  report = game.play(2, :inlet(1), outset, edit rng)
  expect turn(game, 2, :inlet(1), report)
    .ends_with("sticks to ann at m1, and covers the inlet.\nann's crystal turns to glass.\n")
}

test "a crystal that stays is told after a later one's glass, even on the last turn" {
  var board = Dish.new(4), rng = random.new(1)
  grow_along(edit board, 0, "g6 g5 g4 g3 g2 h2 h1")
  var game = game_in(board, turn: 23)
  for seat in [0, 1] { _ = game.leave(seat, outset) }

  report = game.play(3, :inlet(5), outset, edit rng)
  expect turn(game, 3, :inlet(5), report).lines().last_items(2) == [
    "bob's crystal turns to glass.",
    "ann's crystal stays, since an open inlet leads to no other.",
  ]
}

test "a move that covers the last inlet is told with no release, and then the result is" {
  var board = Dish.new(2), rng = random.new(1)
  samples.cover_all_inlets_but_one(edit board)
  var game = game_in(board)

  move = Move.grow(spot("a13"))
  report = game.play(0, move, outset, edit rng)
  expect turn(game, 0, move, report) == "\nann adds a cell at a13.\nThat covers the last inlet.\n"
  expect prompt(game, 0, outset)
    == "Game over: every inlet is covered.\nbob wins with 32 cells. Type start to play again.\n"
}

test "a hint writes no chance, and a certain one, as the map does" {
  (seat, line) =
    each((0, "inlet 1: no chance, worth 0.00"), (1, "grow m9: 100% chance, worth 4.00"))
  expect hint(strategy.advise(Position { dish: walled_in(), seat })).lines()[0] == line
}

test "a hint can put an inlet first" {
  expect hint(strategy.advise(Position { dish: Dish.new(3), seat: 1 })).lines() == [
    "inlet 3: 71% chance, worth 2.14",
    "grow m11: 36% chance, worth 2.09",
    "grow m13: 36% chance, worth 2.08",
  ]
}

test "a hint doesn't promise three cells from an inlet that fewer could cover" {
  (branch, lines) = each(
    (
      "c7 b7",
      [
        "inlet 6: 82% chance, worth 2.46",
        "grow g11: 41% chance, worth 2.22",
        "grow g6: 40% chance, worth 2.20",
      ],
    ),
    (
      "c7",
      [
        "inlet 6: 81% chance, worth 2.44",
        "grow g11: 40% chance, worth 2.21",
        "grow g6: 40% chance, worth 2.19",
      ],
    ),
    (
      "",
      [
        "inlet 7: 96% chance, worth 2.87",
        "inlet 6: 81% chance, worth 2.42",
        "grow g11: 40% chance, worth 2.20",
      ],
    ),
  )

  position = Position { dish: samples.nearing_inlet_7(branch), seat: 0 }
  expect hint(strategy.advise(position)).lines() == lines
}

test "each hinted move can be typed, and the map then prints its chance" (seed: u64) {
  var rng = random.new(seed), game = new_game(rng.between(2, 3))
  for _ in 0..rng.below(24) {
    at = rng.below(grid.spot_count - 2)
    move = if rng.chance(0.5) { Move.baffle(at, at + 2) } else { :inlet(rng.between(1, 8)) }
    _ = game.play(game.to_move() else return, move, outset, edit rng) catch _ { continue }
  }

  seat = game.to_move() else return
  for line in hint(strategy.advise(Position { dish: game.dish, seat })).lines() {
    [typed, chance, _] = line.split_in(ascii_set(":,")).list() else panic("not a hint: {line}")
    :play(move) = protocol.parse(typed) else panic("not a move: {typed}")
    var tried = copy game
    report = tried.play(seat, move, outset, edit rng)
    expect turn(tried, seat, move, report).lines()[5 + 4 * seat].ends_with("  {chance}")
  }
}

test "only the mover is told the time, in whole seconds rounded up" {
  game = new_game(3)
  (spent, told) = each(
    (0s, "120 seconds"),
    (1s - 1us, "120 seconds"),
    (1s, "119 seconds"),
    (119s - 1us, "2 seconds"),
    (119s, "1 second"),
    (120s - 1us, "1 second"),
  )

  expect prompt(game, 0, outset + spent).ends_with("inlet NUMBER.\nYou have {told}.\n")
  expect prompt(game, 1, outset + spent) == "Waiting for ann.\n"
}

test "the result names everyone who has the largest crystal" {
  var ties = 0
  for seed in 0..60 {
    var game = new_game(3), rng = random.new(seed)
    while game.to_move() is some(seat) {
      open = particles.open_inlets(game.dish, :any_inlet)
      _ = game.play(seat, :inlet(open[rng.below(open.size)]), outset, edit rng)
    }

    sizes = List.filled_by(3, seat => game.dish.cells.count(cell => cell == :crystal(seat)))
    most = sizes.max() else panic("there are players")
    winners = [0, 1, 2].filter(seat => sizes[seat] == most).map(seat => player_names[seat])
    outcome = match winners {
      [winner] => "{winner} wins with {most} cells"
      else => "{winners.join(" and ")} share the win, with {most} cells each"
    }

    expect prompt(game, 0, outset)
      == "Game over: that was the last turn.\n{outcome}. Type start to play again.\n"
    if winners.size > 1 { ties += 1 }
  }

  expect 0 < ties < 60
}
