import random
import ./dish { Cell, Inlet, PlayerCount, spot_of }
import ./forecast { forecast }
import ./grid { Spot }
import ./samples { cluttered, cover_inlet_1, overgrown, spot, spots, walled_in }

fn best_moves(dish: Dish, seat: Seat) -> List<Move> {
  advise(Position { dish, seat }).best.map(rating => rating.move)
}

fn grows(names: Str) -> List<Move> { spots(names).map(at => Move.grow(at)) }

test "of moves that tie, the top comes first, then the left, and the lowest inlet" {
  expect best_moves(Dish.new(2), 0) == grows("h10 g9 g11")
  expect best_moves(walled_in(), 0) == [:inlet(1), :inlet(2), :inlet(3)]
  expect best_moves(walled_in(), 1) == grows("m9 l10 n10")
}

fn rated(move: Move, chance: F64) -> Rating {
  Rating { move, odds: Odds { chance, is_contested: true }, fewest_particles: 3 }
}

test "a tie is within a millionth of the best that's left" {
  // These are worth 2.5, then 0.9 millionths more, and then as much more again.
  ratings: List<Rating> = [
    rated(:grow(1), 0.5),
    rated(:grow(2), 0.5000003),
    rated(:inlet(1), 2.5000018 / 3.0),
  ]
  expect pick_best(ratings).map(rating => rating.move) == [:grow(2), :inlet(1), :grow(1)]
}

test "with fewer than three moves, all are advised" {
  var dish = walled_in(), rng = random.new(1)
  for inlet in 1..=6 {
    while particles.lets_in(dish, :any_inlet, inlet) {
      _ = particles.release(edit dish, :only(inlet), edit rng)
    }
  }

  expect best_moves(dish, 0) == [:inlet(7), :inlet(8)]
}

test "an inlet is worth less as a crystal nears it, and hard then chooses another" {
  (branch, worth, chosen): (Str, Str, Move) =
    each(("c7 b7", "1.00", :inlet(6)), ("c7", "1.97", :inlet(6)), ("", "2.87", :inlet(7)))
  position = Position { dish: samples.nearing_inlet_7(branch), seat: 0 }
  var rng = random.new(1)
  expect rate(position, :inlet(7)).worth().to_fixed(2) == worth
  expect choose(:hard, position, edit rng) == chosen
}

test "beside the last open inlet, a move counts one particle, or none if it covers that" {
  var dish = Dish.new(2)
  samples.cover_all_inlets_but_one(edit dish)
  position = Position { dish, seat: 0 }
  expect rate(position, :inlet(6)).worth() == 1.0
  expect growing_moves(position).has(:grow(spot("a13")))
  for move in growing_moves(position) {
    rating = rate(position, move)
    if move == :grow(spot("a13")) {
      expect rating.odds is none and rating.worth() == 1.0
    } else {
      expect rating.odds == Odds { chance: 1.0, is_contested: false } and rating.worth() == 2.0
    }
  }
}

// Easy makes just these moves from the first seat, and each about as often.
fn expect_even_choice(dish: Dish, moves: [Move]) {
  position = Position { dish, seat: 0 }
  var rng = random.new(1)
  made = List.filled_by(500 * moves.size, _ => choose(:easy, position, edit rng))
  expect made.all(move => moves.has(move))
  for move in moves {
    expect 420 < made.count(one => one == move) < 580  // The deviation is 21.
  }
}

test "easy grows at any legal spot, however many of its cells that touches" {
  var dish = Dish.new(2)
  samples.grow_along(edit dish, 0, "g9 h9")
  expect_even_choice(dish, grows("g8 h8 f9 i9 f10 h10 g11"))
}

test "with nowhere to grow, easy chooses any open inlet" {
  var dish = walled_in()
  cover_inlet_1(edit dish)
  expect_even_choice(dish, List.filled_by(7, i => Move.inlet(i + 2)))
}

// ## Against the release itself

// Everywhere that a particle from one of these spots could stick.
fn landings(cells: [Cell], from: [Spot]) -> List<Spot> {
  var pending = copy from, seen = Set.of(from), found = List<Spot>()
  while pending.pop() is some(at) {
    around = grid.neighbors(at)
    if around.any(next => cells[next] is :crystal(_)) {
      found.push(at)
      continue
    }

    for next in around {
      if cells[next] is :empty and seen.add(next) { pending.push(next) }
    }
  }

  found
}

// Tries every way that up to `most` particles could fall, and returns the fewest that get in.
fn shortest_release(edit cells: [Cell], inlets: [Spot], most: Int) -> Int {
  open = inlets.filter(at => cells[at] is :empty)
  if open.is_empty() { return 0 }
  if most == 1 { return 1 }

  var fewest = most
  for at in landings(cells, open) {
    cells[at] = :crystal(0)
    fewest = min(fewest, 1 + shortest_release(edit cells, open, most - 1))
    cells[at] = :empty
  }

  fewest
}

test "a move's worth counts just the particles that enter however they fall" (
  players: PlayerCount,
  seed: u64,
) {
  var rng = random.new(seed)
  position = Position { dish: overgrown(players, edit rng), seat: rng.below(players) }
  for move in growing_moves(position) + inlet_moves(position) {
    var cells = copy position.dish.cells, inlets = List.filled_by(8, i => spot_of(i + 1))
    if move is :grow(at) { cells[at] = :crystal(position.seat) }
    if move is :inlet(chosen) { inlets = [spot_of(chosen)] }

    rating = rate(position, move)
    caught = F64(shortest_release(edit cells, inlets, 3)) * (rating.odds?.chance else 0.0)
    expect rating.worth() == caught + if move is :grow(_) { 1.0 } else { 0.0 }
  }
}

// ## Against a plain model

// Tries every move on a copy of the dish. `order` is what breaks a tie.
data Tried { move: Move, worth: F64, order: (Int, Int, Int) }

fn touches_crystal(dish: Dish, at: Spot) -> Bool {
  grid.neighbors(at).any(next => dish.cells[next] is :crystal(_))
}

fn count_for(dish: Dish, inlet: Inlet) -> Int {
  at = spot_of(inlet)
  if dish.cells[at] is not :empty { return 0 }
  if touches_crystal(dish, at) { return 1 }
  is_near =
    grid.neighbors(at).any(next => dish.cells[next] is :empty and touches_crystal(dish, next))
  if is_near { 2 } else { 3 }
}

fn try_every_move(dish: Dish, seat: Seat) -> List<Tried> {
  var tried = List<Tried>()
  for inlet in 1..=8 {
    game.check_open(dish, inlet) catch _ { continue }
    worth = F64(count_for(dish, inlet)) * (forecast(dish, :only(inlet))[seat]?.chance else 0.0)
    tried.push(Tried { move: :inlet(inlet), worth, order: (1, inlet, 0) })
  }

  for column in 0..19 {
    for row in 0..19 {
      var grown = copy dish
      grown.grow(seat, grid.at(column, row)) catch _ { continue }
      count = min(3, List.filled_by(8, i => count_for(grown, i + 1)).sum())
      worth = F64(count) * (forecast(grown, :any_inlet)[seat]?.chance else 0.0) + 1.0
      tried.push(Tried { move: :grow(grid.at(column, row)), worth, order: (0, row, column) })
    }
  }

  tried
}

test "the advice, and hard's move, agree with a plain model" (players: PlayerCount, seed: u64) {
  var rng = random.new(seed)
  dish = if each(false, true) { overgrown(players, edit rng) } else { cluttered(players, edit rng) }
  seat = rng.below(players)
  var rest = try_every_move(dish, seat)

  best = advise(Position { dish, seat }).best
  expect best.size == min(3, rest.size)
  expect best.is_empty() or choose(:hard, Position { dish, seat }, edit rng) == best[0].move
  for rating in best {
    tied = rest.filter(one => rest.all(other => other.worth <= one.worth + 0.000001))
    first = tied.min_by(one => one.order) else panic("a move is left")
    expect rating.move == first.move and rating.worth() == first.worth
    rest.retain(one => one.move != rating.move)
  }
}
