import ./dish { PlayerCount }
import ./narration
import ./samples { grow_along, new_game, outset, spot, spots }

const names: List<Text> = ["ann", "bob", "cy", "di"]

fn Game.choose_an_inlet(edit self, edit rng: Rng) {
  seat = @to_move() else panic("the game is over")
  _ = @play(seat, :inlet(particles.open_inlets(@dish, :any_inlet)[0]), outset, edit rng)
}

test "a turn is a move and then three particles" {
  var game = new_game(names[..2]), rng = random.new(1)
  expect game.play(1, :inlet(1), outset, edit rng) fails Refusal.not_your_turn

  report = game.play(0, :grow(spot("f10")), outset, edit rng)
  expect report.dish.size_of(0) == 2 and report.dish.size_of(1) == 1
  expect game.dish.size_of(0) + game.dish.size_of(1) == 6
  expect game.to_move() == 1
}

test "a move is in time until the deadline, and a missed turn has a release" {
  var game = new_game(names[..2]), rng = random.new(1)
  _ = game.play(0, :inlet(1), outset + 120s - 1us, edit rng)
  deadline = outset + 240s - 1us
  expect game.play(1, :inlet(1), deadline, edit rng) fails Refusal.not_your_turn

  before = copy game.dish
  report = game.miss_turn(1, deadline, edit rng)
  expect report.dish == before and report.entry == :any_inlet and report.catches.size == 3
  expect game.turn == 2 and game.deadline == deadline + 120s
}

test "a computer player's move is never late, and the next turn has its full time" {
  players = [Player { name: "hard1", level: :hard }, Player { name: "ann" }]
  var game = Game.new(players, 120s, outset), rng = random.new(1)
  late = outset + 1h
  expect not game.is_overdue(late)

  _ = game.play(0, :inlet(1), late, edit rng)
  expect not game.is_overdue(late + 120s - 1us) and game.is_overdue(late + 120s)
}

test "a chosen inlet is used for one release" {
  var game = new_game(names[..2]), rng = random.new(1)
  expect game.play(0, :inlet(7), outset, edit rng).catches.map(caught => caught.inlet) == [7, 7, 7]
  expect game.play(1, :baffle(spot("j2"), spot("j2")), outset, edit rng).entry == :any_inlet
}

test "a covered inlet can't be chosen" {
  var game = new_game(names[..2]), rng = random.new(1)
  grow_along(edit game.dish, 1, "m9 m8 m7 m6 m5 m4 m3 m2 m1")
  expect game.play(0, :inlet(1), outset, edit rng) fails Refusal.inlet_covered
}

test "a baffle is short and straight, and its ends come in either order" {
  expect pane_between(spot("d5"), spot("d5")) == spots("d5")
  expect pane_between(spot("d5"), spot("f5")) == spots("d5 e5 f5")
  expect pane_between(spot("d7"), spot("d5")) == spots("d5 d6 d7")
  expect pane_between(spot("d5"), spot(each("g5", "d8", "e6"))) is none
  expect pane_between(spot("s9"), spot("a10")) is none
}

test "the turns of a player who left are skipped, and the last one left wins" {
  var game = new_game(names[..3]), rng = random.new(1)
  grow_along(edit game.dish, 0, "j6 j5 j4 j3 i3 h3 g3 f3")
  _ = game.leave(0, outset)
  for seat in [1, 2, 1] {
    expect game.to_move() == seat
    game.choose_an_inlet(edit rng)
  }

  _ = game.leave(1, outset)
  expect game.ending() == :others_left and game.leaders() == [2]
  expect game.play(2, :inlet(5), outset, edit rng) fails Refusal.not_your_turn
}

test "the largest crystal leads, and a tie is shared" {
  var game = new_game(names[..3])
  grow_along(edit game.dish, 0, "j6")
  expect game.leaders() == [0]
  grow_along(edit game.dish, 2, "f12")
  expect game.leaders() == [0, 2]
}

test "a game ends when its last inlet is covered" {
  var game = new_game(names[..2]), rng = random.new(1)
  while not particles.open_inlets(game.dish, :any_inlet).is_empty() {
    expect game.ending() is none
    _ = particles.release(edit game.dish, :any_inlet, edit rng)
  }

  expect game.ending() == :inlets_covered
}

test "a move that covers the last inlet ends the game, with no release" {
  var game = new_game(names[..2]), rng = random.new(1)
  samples.cover_all_inlets_but_one(edit game.dish)

  move = Move.grow(spot("a13"))
  report = game.play(0, move, outset, edit rng)
  expect narration.turn(game, 0, move, report)
    == "\nann adds a cell at a13.\nThat covers the last inlet.\n"
  expect narration.prompt(game, 0, outset)
    == "Game over: every inlet is covered.\nbob wins with 32 cells. Type start to play again.\n"
}

fn random_move(edit rng: Rng) -> Move {
  at = rng.below(grid.spot_count - 2)
  match rng.below(20) {
    0 => :inlet(rng.between(1, 8))
    1..=3 => :baffle(at, at + rng.below(3))
    else => :grow(at)
  }
}

test "random games go round in order, and end" (players: PlayerCount, seed: u64) {
  var game = new_game(names[..players]), rng = random.new(seed), played = 0
  while game.to_move() is some(seat) {
    expect seat == played % players
    report = game.play(seat, random_move(edit rng), outset, edit rng) catch _ { continue }
    played += 1
    expect (report.prospects.sum(prospect => prospect?.chance else 0.0) - 1.0).abs() < 1e-9
      or report.catches.is_empty()
  }

  expect played == 24 or game.ending() == :inlets_covered
}
