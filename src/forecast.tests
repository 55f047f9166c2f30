import random
import ./dish { Cell, PlayerCount }
import ./particles { Catch }
import ./samples { cluttered, cover_inlet_1, grow_along, spot, spots, walled_in }

fn chances_of(dish: Dish, entry: Entry) -> List<F64> {
  forecast(dish, entry).map(prospect => prospect?.chance else 0.0)
}

test "everyone starts with the same chance, or within a point of it for three" {
  players = each(2, 3, 4)
  for chance in chances_of(Dish.new(players), :any_inlet) {
    expect (chance - 1.0 / F64(players)).abs() < if players == 3 { 0.01 } else { 1e-12 }
  }
}

test "the end of a long branch is hungriest, and starves a short branch beside it" {
  var dish = Dish.new(2)
  grow_along(edit dish, 0, "g9 g8")
  before = forecast(dish, :any_inlet)[0] else panic("no chance")
  grow_along(edit dish, 0, "f10 e10 e9 e8 e7 e6 e5")
  after = forecast(dish, :any_inlet)[0] else panic("no chance")

  expect before.tips[0].spot == spot("g8") and after.tips[0].spot == spot("e5")
  starved = after.tips.first_where(tip => tip.spot == spot("g8")) else panic("g8 is in reach")
  expect starved.chance < before.tips[0].chance / 3.0
}

test "a crystal has no chance if glass walls it in" {
  expect forecast(walled_in(), :any_inlet)[0] is none
}

test "a crystal has no chance if every way to it touches another crystal first" {
  var dish = Dish.new(2)
  dish.set_baffle(spots("f10 g9 g11 h9 h11 i11"))
  expect forecast(dish, :any_inlet)[0] is not none

  grow_along(edit dish, 1, "l10 k10 j10")
  expect forecast(dish, :any_inlet)[0] is none
}

test "a crystal can have no chance from one inlet, and some from another" {
  var dish = Dish.new(2)
  dish.set_baffle(List.filled_by(grid.side, row => grid.at(9, row)))
  expect forecast(dish, :only(1))[0] is none and forecast(dish, :only(8))[1] is none
  expect chances_of(dish, :any_inlet).map(chance => chance.to_fixed(6)) == ["0.500000", "0.500000"]
}

test "nobody has a chance at an inlet that's covered" {
  var dish = Dish.new(2)
  cover_inlet_1(edit dish)
  expect forecast(dish, :only(1)).all(prospect => prospect is none)
}

// ## Against a plain model

fn beside(at: Int) -> List<Int> {
  (x, y) = (at % 19, at / 19)
  [(x - 1, y), (x + 1, y), (x, y - 1), (x, y + 1)]
    .filter(((column, row)) => 0 <= column < 19 and 0 <= row < 19)
    .map(((column, row)) => row * 19 + column)
}

// Pours one unit in at these spots, and spreads it a step at a time until next to none is adrift.
// Returns how much each crystal cell caught.
fn pour(cells: [Cell], sources: [Int]) -> List<F64> {
  tips = List.filled_by(361, at => beside(at).filter(other => cells[other] is :crystal(_)))
  exits = List.filled_by(361, at => beside(at).filter(other => cells[other] is :empty))
  var adrift = List.filled(361, 0.0), caught = List.filled(361, 0.0)
  for source in sources { adrift[source] = 1.0 / F64(sources.size) }

  while adrift.sum() > 1e-10 {
    for at in 0..361 {
      amount = replace(edit adrift[at], 0.0)
      if amount == 0.0 { continue }
      if tips[at].is_empty() {
        for exit in exits[at] { adrift[exit] += amount / F64(exits[at].size) }
      } else {
        for tip in tips[at] { caught[tip] += amount / F64(tips[at].size) }
      }
    }
  }

  caught
}

test "every tip's chance agrees with a plain model" (
  players: PlayerCount,
  seed: u64,
  chosen: Inlet?,
) {
  var rng = random.new(seed)
  dish = cluttered(players, edit rng)
  inlets: List<Inlet> = if chosen is some(inlet) { [inlet] } else { [1, 2, 3, 4, 5, 6, 7, 8] }
  caught = pour(
    dish.cells,
    inlets.map(inlet => Int(spot_of(inlet))).filter(at => dish.cells[at] is :empty),
  )

  for seat, prospect in forecast(
    dish,
    if chosen is some(inlet) { :only(inlet) } else { :any_inlet },
  ) {
    var total = 0.0
    for at, cell in dish.cells {
      if cell != :crystal(seat) { continue }
      shown = prospect?.tips.first_where(tip => tip.spot == at)?.chance else 0.0
      expect (shown - caught[at]).abs() < 1e-9
      total += caught[at]
    }

    expect ((prospect?.chance else 0.0) - total).abs() < 1e-9
    expect (prospect is none) == (total == 0.0)
  }
}

// ## Against real particles

test "real particles are caught as often as was forecast" {
  trials = 2000
  var rng = random.new(each(1, 2, 3))
  dish = cluttered(3, edit rng)
  entry = each(Entry.any_inlet, Entry.only(particles.open_inlets(dish, :any_inlet)[0]))

  owners = List.filled_by(trials, _ => {
    var trial = copy dish
    particles.release(edit trial, entry, edit rng)[0].owner
  })

  for seat, chance in chances_of(dish, entry) {
    expected = chance * F64(trials)
    deviation = (expected * (1.0 - chance).abs()).sqrt()
    expect (F64(owners.count(owner => owner == seat)) - expected).abs() <= 4.0 * deviation + 1e-6
  }
}

// What real particles gave each tip, beside what was forecast for it. The lists are by spot.
type Tally {
  caught: List<F64> = List.filled(361, 0.0),
  expected: List<F64> = List.filled(361, 0.0),
}

// The cells of the catching crystal that the particle touched share the credit.
fn Tally.add(edit self, dish: Dish, prospects: [Prospect?], caught: Catch) {
  tips = beside(caught.spot).filter(at => dish.cells[at] == :crystal(caught.owner))
  for tip in tips { @caught[tip] += 1.0 / F64(tips.size) }
  for prospect in prospects {
    known = prospect else continue
    for tip in known.tips { @expected[tip.spot] += tip.chance }
  }
}

// A tip's variance is at most its expected count, so each `error` below has a deviation of 1 at
// most. Their mean square shows a slight bias that's spread over many tips.
fn Tally.expect_agreement(self) {
  var squares = List<F64>()
  for at, expected in @expected {
    if expected == 0.0 {
      expect @caught[at] == 0.0
      continue
    }

    error = (@caught[at] - expected) / (expected + 1.0).sqrt()
    expect error.abs() < 4.0
    squares.push(error * error)
  }

  count = F64(squares.size)
  expect squares.sum() < count + 4.0 * (2.0 * count).sqrt()
}

// Two branches run side by side, so a particle between them may touch both. Inlet 1 is covered,
// inlet 7 is touching a tip, and there's glass in the way of others.
fn crowded() -> Dish {
  var dish = Dish.new(3)
  grow_along(edit dish, 0, "k7 k6 k5 l5 m5 m4 m3 m2 m1 j8 j9 j10 j11 j12 j13 j14")
  grow_along(edit dish, 1, "l12 l13 l14 m14 n12 o12 o11")
  grow_along(edit dish, 2, "f12 e12 e11 e10 d10 c10 c9 c8 c7 b7")
  dish.set_baffle(spots("q6 q7 q8 f17 g17 h17 c13"))
  dish
}

test "each tip catches a release's first particle as often as was forecast" {
  set_time_limit(120s)
  var rng = random.new(1)

  // Walks are longest in a new dish, and its four seeds show a faint drift in any direction.
  dish = each(Dish.new(4), crowded(), cluttered(4, edit rng))
  entry = each(Entry.any_inlet, Entry.only(4))

  prospects = forecast(dish, entry)
  var tally = Tally {}
  for _ in 0..20_000 {
    var trial = copy dish
    tally.add(dish, prospects, particles.release(edit trial, entry, edit rng)[0])
  }

  tally.expect_agreement()
}

test "the second and third particles have the chances of the dish that they meet" {
  set_time_limit(120s)
  var rng = random.new(2), second = Tally {}, third = Tally {}
  dish = crowded()
  for _ in 0..3000 {
    var trial = copy dish, met = copy dish
    catches = particles.release(edit trial, :any_inlet, edit rng)
    met.grow(catches[0].owner, catches[0].spot)
    second.add(met, forecast(met, :any_inlet), catches[1])
    met.grow(catches[1].owner, catches[1].spot)
    third.add(met, forecast(met, :any_inlet), catches[2])
  }

  second.expect_agreement()
  third.expect_agreement()
}
