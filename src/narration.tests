import random
import ./particles { Catch }
import ./samples { new_game, outset, spot }

const names: List<Text> = ["ann", "bob", "cy"]

fn report_of(game: Game, catches: [Catch]) -> Report {
  Report { dish: game.dish, entry: :any_inlet, prospects: forecast(game.dish, :any_inlet), catches }
}

test "a turn says where each particle came from, who caught it and where" {
  game = new_game(names)
  report = report_of(game, [
    Catch { inlet: 2, spot: spot("n12"), owner: 1 },
    Catch { inlet: 7, spot: spot("a7"), owner: 2 },
  ])

  lines = turn(game, 2, :baffle(spot("c6"), spot("c4")), report).lines().map(line => "{line}")
  expect lines[1..3] == [
    "cy sets a baffle from c6 to c4.",
    "Before the release, the chances from any open inlet are:",
  ]
  expect lines[23..] == [
    "A particle from inlet 2 sticks to bob at n12.",
    "A particle from inlet 7 sticks to cy at a7, and covers the inlet.",
  ]
}

test "only the mover is told the time, in whole seconds rounded up" {
  game = new_game(names)
  (spent, told) = each(
    (0s, "120 seconds"),
    (1s - 1us, "120 seconds"),
    (1s, "119 seconds"),
    (119s - 1us, "2 seconds"),
    (119s, "1 second"),
    (120s - 1us, "1 second"),
  )

  expect prompt(game, 0, outset + spent).ends_with("inlet NUMBER.\nYou have {told}.\n")
  expect prompt(game, 1, outset + spent) == "Waiting for ann.\n"
}

test "the result names everyone who has the largest crystal" {
  var ties = 0
  for seed in 0..60 {
    var game = new_game(names), rng = random.new(seed)
    while game.to_move() is some(seat) {
      open = particles.open_inlets(game.dish, :any_inlet)
      _ = game.play(seat, :inlet(open[rng.below(open.size)]), outset, edit rng)
    }

    sizes = List.filled_by(3, seat => game.dish.cells.count(cell => cell == :crystal(seat)))
    most = sizes.max() else panic("there are players")
    winners = [0, 1, 2].filter(seat => sizes[seat] == most).map(seat => names[seat])
    outcome = match winners {
      [winner] => "{winner} wins with {most} cells"
      else => "{winners.join(" and ")} share the win, with {most} cells each"
    }

    expect prompt(game, 0, outset)
      == "Game over: that was the last turn.\n{outcome}. Type start to play again.\n"
    if winners.size > 1 { ties += 1 }
  }

  expect 0 < ties < 60
}
