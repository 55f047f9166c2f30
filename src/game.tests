import ./dish { PlayerCount }
import ./samples { as_glass, cover_inlet_1, grow_along, has_trap, new_game, outset, spot, spots }

// Lets other modules' tests take up a game part of the way through.
pub fn game_in(take board: Dish, turn: Size = 0) -> Game {
  var game = new_game(board.seeds.size)
  game.dish = board
  game.turn = turn
  game
}

fn Game.choose_an_inlet(edit self, edit rng: Rng) {
  seat = @to_move() else panic("the game is over")
  _ = @play(seat, :inlet(particles.open_inlets(@dish, :any_inlet)[0]), outset, edit rng)
}

test "a turn is a move and then three particles" {
  var game = new_game(2), rng = random.new(1)
  expect game.play(1, :inlet(1), outset, edit rng) fails Refusal.not_your_turn

  report = game.play(0, :grow(spot("f10")), outset, edit rng)
  expect report.dish.size_of(0) == 2 and report.dish.size_of(1) == 1
  expect game.dish.size_of(0) + game.dish.size_of(1) == 6
  expect game.to_move() == 1
}

test "a move is in time until the deadline, and a missed turn has a release" {
  var game = new_game(2), rng = random.new(1)
  _ = game.play(0, :inlet(1), outset + 120s - 1us, edit rng)
  deadline = outset + 240s - 1us
  expect game.play(1, :inlet(1), deadline, edit rng) fails Refusal.not_your_turn

  before = copy game.dish
  report = game.miss_turn(1, deadline, edit rng)
  expect report.dish == before and report.entry == :any_inlet and report.catches.size == 3
  expect game.turn == 2 and game.deadline == deadline + 120s
}

test "a computer player's move is never late, and the next turn has its full time" {
  players = [Player { name: "hard1", level: :hard }, Player { name: "ann" }]
  var game = Game.new(players, 120s, outset), rng = random.new(1)
  late = outset + 1h
  expect not game.is_overdue(late)

  _ = game.play(0, :inlet(1), late, edit rng)
  expect not game.is_overdue(late + 120s - 1us) and game.is_overdue(late + 120s)
}

test "a chosen inlet is used for one release" {
  var game = new_game(2), rng = random.new(1)
  expect game.play(0, :inlet(7), outset, edit rng).catches.map(caught => caught.inlet) == [7, 7, 7]
  expect game.play(1, :baffle(spot("j2"), spot("j2")), outset, edit rng).entry == :any_inlet
}

test "a covered inlet can't be chosen" {
  var game = new_game(2), rng = random.new(1)
  cover_inlet_1(edit game.dish)
  expect game.play(0, :inlet(1), outset, edit rng) fails Refusal.inlet_covered
}

test "a baffle is short and straight, and its ends come in either order" {
  expect pane_between(spot("d5"), spot("d5")) == spots("d5")
  expect pane_between(spot("d5"), spot("f5")) == spots("d5 e5 f5")
  expect pane_between(spot("d7"), spot("d5")) == spots("d5 d6 d7")
  expect pane_between(spot("d5"), spot(each("g5", "d8", "e6"))) is none
  expect pane_between(spot("s9"), spot("a10")) is none
}

test "the turns of a player who left are skipped, and the last one left wins" {
  var game = new_game(3), rng = random.new(1)
  grow_along(edit game.dish, 0, "j6 j5 j4 j3 i3 h3 g3 f3")
  _ = game.leave(0, outset)
  for seat in [1, 2, 1] {
    expect game.to_move() == seat
    game.choose_an_inlet(edit rng)
  }

  _ = game.leave(1, outset)
  expect game.ending() == :others_left and game.leaders() == [2]
  expect game.play(2, :inlet(5), outset, edit rng) fails Refusal.not_your_turn
}

test "one who leaves on another's turn is glass when that ends, however it does" {
  var game = new_game(4), rng = random.new(1)
  expect game.leave(3, outset) == Glassing {} and game.dish == Dish.new(4)

  (glassing, expected): (Glassing, List<Seat>) = match each("move", "miss", "leave") {
    "move" => (game.play(0, :inlet(1), outset, edit rng).glassing, [3])
    "miss" => (game.miss_turn(0, outset + 120s, edit rng).glassing, [3])
    else => (game.leave(0, outset), [0, 3])
  }

  expect glassing == Glassing { turned: expected }
  expect expected.all(seat => game.dish.size_of(seat) == 0)
  expect game.play(1, :inlet(2), outset + 120s - 1us, edit rng).glassing == Glassing {}
}

test "a leaving that ends the game turns no crystal to glass, even an earlier leaver's" {
  var game = new_game(3)
  expect game.leave(2, outset) == Glassing {} and game.leave(each(0, 1), outset) == Glassing {}
  expect game.ending() == :others_left and game.dish == Dish.new(3)
}

test "a crystal is glass in the final dish if its player left during the last turn" {
  var game = new_game(3), rng = random.new(1)
  game.turn = 23
  _ = game.leave(0, outset)
  expect game.play(2, :inlet(1), outset, edit rng).glassing == Glassing { turned: [0] }
  expect game.ending() == :out_of_turns
}

test "a leaver's crystal that an inlet needs stays until that inlet is covered" {
  var game = new_game(3), rng = random.new(1)
  grow_along(edit game.dish, 0, "j6 j5 k5 l5 m5 m4 m3 m2 l2 l1")
  expect game.leave(0, outset) == Glassing { stayed: [0] }
  expect game.play(1, :inlet(4), outset, edit rng).glassing == Glassing { stayed: [0] }

  report = game.play(2, :inlet(1), outset, edit rng)
  expect report.catches == [Catch { inlet: 1, spot: spot("m1"), owner: 0 }]
  expect report.glassing == Glassing { turned: [0] }
  expect game.play(1, :inlet(1), outset, edit rng) fails Refusal.inlet_covered
  expect game.play(1, :baffle(spot("c4"), spot("c4")), outset, edit rng) succeeds
}

test "if an inlet needs one of two leavers' crystals, the later one stays" {
  var game = new_game(4)
  game.dish.set_baffle(List.filled_by(grid.side, column => grid.at(column, 9)))
  expect game.leave(1, outset) == Glassing {}
  expect game.leave(0, outset) == Glassing { turned: [0], stayed: [1] }
  expect game.dish.size_of(1) == 1
}

test "the largest crystal leads, and a tie is shared" {
  var game = new_game(3)
  grow_along(edit game.dish, 0, "j6")
  expect game.leaders() == [0]
  grow_along(edit game.dish, 2, "f12")
  expect game.leaders() == [0, 2]
}

test "a game ends when its last inlet is covered" {
  var game = new_game(2), rng = random.new(1)
  while not particles.open_inlets(game.dish, :any_inlet).is_empty() {
    expect game.ending() is none
    _ = particles.release(edit game.dish, :any_inlet, edit rng)
  }

  expect game.ending() == :inlets_covered
}

test "a move that covers the last inlet ends the game, with no release" {
  var game = new_game(2), rng = random.new(1)
  samples.cover_all_inlets_but_one(edit game.dish)

  expect game.play(0, :grow(spot("a13")), outset, edit rng).catches.is_empty()
  expect game.ending() == :inlets_covered and game.leaders() == [1]
}

fn random_move(edit rng: Rng) -> Move {
  at = rng.below(grid.spot_count - 2)
  match rng.below(20) {
    0 => :inlet(rng.between(1, 8))
    1..=3 => :baffle(at, at + rng.below(3))
    else => :grow(at)
  }
}

test "in a cluttered dish, leavers turn to glass unless that would trap a particle" (seed: u64) {
  var game = new_game(4), rng = random.new(seed)
  game.dish = samples.cluttered(4, edit rng)
  for _ in 0..rng.below(120) {
    game.dish.set_baffle([rng.below(spot_count)]) catch _ {}
  }

  while game.to_move() is some(seat) {
    var cells = copy game.dish.cells, glassing = Glassing {}, is_due = true
    if rng.chance(0.2) and game.players.count(player => player.has_left) < 2 {
      leaver = rng.below(4)
      glassing = game.leave(leaver, outset)
      is_due = leaver == seat and game.ending() is none
    } else {
      report = game.play(seat, random_move(edit rng), outset, edit rng) catch _ { continue }
      expect report.catches.all(caught => cells.has(:crystal(caught.owner)))
      cells = report.dish.cells
      for caught in report.catches { cells[caught.spot] = :crystal(caught.owner) }
      glassing = report.glassing
    }

    var expected = Glassing {}
    for owner, player in game.players {
      proposed = as_glass(cells, owner)
      if not is_due or not player.has_left or proposed == cells { continue }
      if has_trap(proposed) {
        expected.stayed.push(owner)
      } else {
        cells = proposed
        expected.turned.push(owner)
      }
    }

    expect glassing == expected and game.dish.cells == cells and not has_trap(cells)
  }
}

test "random games go round in order, and end" (players: PlayerCount, seed: u64) {
  var game = new_game(players), rng = random.new(seed), played = 0
  while game.to_move() is some(seat) {
    expect seat == played % players
    report = game.play(seat, random_move(edit rng), outset, edit rng) catch _ { continue }
    played += 1
    expect (report.prospects.sum(prospect => prospect?.chance else 0.0) - 1.0).abs() < 1e-9
      or report.catches.is_empty()
  }

  expect played == 24 or game.ending() == :inlets_covered
}
