// How particles enter, wander and stick.
import random { Rng }
import ./dish { Cell, Dish, Inlet, Seat, feeds_a_crystal, inlet_count, spot_of, unblocked }
import ./grid { Spot, spot_count, touches }
import ./paths { leads }

pub const per_release = 3

// Where the particles of a release come in.
pub type Entry = any_inlet | only(Inlet)

// What became of one particle.
pub data Catch { inlet: Inlet, spot: Spot, owner: Seat }

// ## Where a particle can go

// An inlet is closed once a crystal has covered it.
pub fn lets_in(dish: Dish, entry: Entry, inlet: Inlet) -> Bool {
  claim result
    == (dish.cells[spot_of(inlet)] is :empty and if entry is :only(chosen) { inlet == chosen })

  dish.cells[spot_of(inlet)] is :empty and (entry is :any_inlet or entry == :only(inlet))
}

pub fn open_inlets(dish: Dish, entry: Entry) -> List<Inlet> {
  claim every inlet: Inlet { result.has(inlet) == lets_in(dish, entry, inlet) }

  var open = List<Inlet>()
  for inlet in 1..inlet_count + 1 {
    invariant every each: Inlet {
      open.has(each) == (each < inlet and lets_in(dish, entry, each))
    }

    if lets_in(dish, entry, inlet) { open.push(inlet) }
  }

  open
}

// A particle moves on from an empty spot unless it's touching a crystal there.
pub spec fn is_adrift(dish: Dish, spot: Spot) -> Bool {
  dish.cells[spot] is :empty and every other: Spot {
    if touches(spot, other) { dish.cells[other] is not :crystal(_) }
  }
}

pub spec fn adrift(dish: Dish) -> [Bool] {
  range_list(0, spot_count).map(spot => is_adrift(dish, spot))
}

pub fn drift_map(dish: Dish) -> List<Bool> {
  claim result == adrift(dish)

  var is_free = List<Bool>()
  for spot in 0..spot_count {
    invariant is_free.size == spot

    // The map is right so far.
    invariant every done in 0..spot { is_free[done] == is_adrift(dish, done) }

    is_free.push(dish.cells[spot] is :empty and tips_around(dish, spot).is_empty())
  }

  is_free
}

// A particle from this inlet can come to this spot without sticking on the way.
pub spec fn can_visit(dish: Dish, inlet: Inlet, spot: Spot) -> Bool {
  dish.cells[spot] is :empty and leads(adrift(dish), spot_of(inlet), spot)
}

// Some particle can touch this crystal without having touched any crystal before.
pub spec fn can_reach(dish: Dish, entry: Entry, owner: Seat) -> Bool {
  any inlet: Inlet, spot: Spot {
    lets_in(dish, entry, inlet) and can_visit(dish, inlet, spot) and dish.borders(owner, spot)
  }
}

// A particle at this spot is touching a crystal, or can drift to where it is.
pub spec fn can_stick(dish: Dish, from: Spot) -> Bool {
  any spot: Spot {
    leads(adrift(dish), from, spot) and dish.cells[spot] is :empty and not is_adrift(dish, spot)
  }
}

// **No particle is ever trapped.** Wherever it has wandered, it can still come to a crystal.
pub proof fn is_never_trapped(dish: Dish, inlet: Inlet, spot: Spot) {
  require dish.cells[spot_of(inlet)] is :empty, can_visit(dish, inlet, spot)
  claim can_stick(dish, spot)

  if is_adrift(dish, spot) {
    can_stick_from_inlet(dish, inlet)
    paths.leads_back(adrift(dish), spot_of(inlet), spot)
    prove every end: Spot {
      if leads(adrift(dish), spot_of(inlet), end) { leads(adrift(dish), spot, end) }
    } by {
      paths.leads_on(adrift(dish), spot, spot_of(inlet), end)
    }
  } else {
    paths.leads_to_itself(adrift(dish), spot)
  }
}

// The crystal cells that a particle touches at this spot. Each is as likely to catch it.
pub fn tips_around(dish: Dish, spot: Spot) -> List<Spot> {
  claim every tip: Spot {
    result.has(tip) == (touches(spot, tip) and dish.cells[tip] is :crystal(_))
  }

  claim every tip in result { touches(spot, tip) and dish.cells[tip] is :crystal(_) }

  grid.neighbors(spot).filter(other => dish.cells[other] is :crystal(_))
}

// The spots that a particle can step to from this one. Each is as likely as the others.
pub fn steps_from(dish: Dish, spot: Spot) -> List<Spot> {
  claim every next: Spot {
    result.has(next) == (touches(spot, next) and dish.cells[next] is :empty)
  }

  claim every next in result { touches(spot, next) and dish.cells[next] is :empty }

  grid.neighbors(spot).filter(other => dish.cells[other] is :empty)
}

// ## A release

// These cells, with a new one for each particle that was caught.
pub spec fn with_catches(cells: [Cell], catches: [Catch]) -> [Cell] {
  claim result.size == cells.size

  last = catches.last() else return cells
  earlier = with_catches(cells, catches[..catches.size - 1])
  if last.spot < earlier.size {
    earlier.with_item_at(last.spot, Cell.crystal(last.owner))
  } else {
    earlier
  }
}

// These catches are a whole release from this entry.
pub spec fn is_release(before: Dish, entry: Entry, catches: [Catch]) -> Bool {
  after = with_catches(before.cells, catches)
  every caught in catches {
    lets_in(before, entry, caught.inlet) and can_visit(before, caught.inlet, caught.spot)
  }
    and catches.size <= 3
    and (catches.size == 3 or every inlet: Inlet {
      if lets_in(before, entry, inlet) { after[spot_of(inlet)] is not :empty }
    })
}

// How many cells a crystal would have to grow to cover this spot, up to three.
pub spec fn gap(dish: Dish, spot: Spot) -> Int {
  if dish.cells[spot] is not :empty { return 0 }
  if not is_adrift(dish, spot) { return 1 }
  if any next: Spot {
    touches(spot, next) and dish.cells[next] is :empty and not is_adrift(dish, next)
  } {
    return 2
  }

  3
}

// The gaps of the entry's inlets, from the first to this one.
pub spec fn total_gap(dish: Dish, entry: Entry, last: Int) -> Int {
  if not (1 <= last <= inlet_count) { return 0 }
  total_gap(dish, entry, last - 1)
    + if lets_in(dish, entry, last) { gap(dish, spot_of(last)) } else { 0 }
}

// A release has at least this many particles, however they fall. Inlets are too far apart for the
// same ones to help cover two.
pub fn fewest_in_release(dish: Dish, entry: Entry) -> Int {
  claim result == min(per_release, total_gap(dish, entry, inlet_count))

  var total = 0
  for inlet in 1..inlet_count + 1 {
    invariant total == total_gap(dish, entry, inlet - 1)

    if lets_in(dish, entry, inlet) { total += fewest_through(dish, inlet) }
  }

  min(per_release, total)
}

// One particle covers an inlet that's beside a crystal, and two may if it's a step further away.
fn fewest_through(dish: Dish, inlet: Inlet) -> Int {
  claim if dish.cells[spot_of(inlet)] is :empty { result == gap(dish, spot_of(inlet)) }

  if is_beside_crystal(dish, spot_of(inlet)) { return 1 }
  for next in steps_from(dish, spot_of(inlet)) {
    if is_beside_crystal(dish, next) { return 2 }
  }

  per_release
}

fn is_beside_crystal(dish: Dish, spot: Spot) -> Bool {
  claim if dish.cells[spot] is :empty { result == not is_adrift(dish, spot) }

  not tips_around(dish, spot).is_empty()
}

// Lets particles in one at a time, so each meets what the earlier ones built. It stops early if
// they cover the last inlet that it may use.
pub fn release(edit dish: Dish, entry: Entry, edit rng: Rng) -> List<Catch> {
  // **A crystal that particles can't reach catches none,** for the whole of the release.
  claim every caught in result { can_reach(old dish, entry, caught.owner) }

  // **However they fall, it has as many particles as were counted on.**
  claim result.size >= fewest_in_release(old dish, entry)

  // Each particle adds one cell to the crystal that caught it, and nothing else changes.
  claim every seat: Seat {
    dish.size_of(seat) == (old dish).size_of(seat) + result.count(caught => caught.owner == seat)
  }

  claim every seat: Seat { dish.has_crystal(seat) == (old dish).has_crystal(seat) }
  claim dish.keeps_all_of(old dish)
  claim is_release(old dish, entry, result) and dish.cells == with_catches(old dish.cells, result)
  claim never panics

  var catches = List<Catch>()
  while catches.size < per_release {
    // The catches so far account for every change to the dish, and to its inlets' gaps.
    invariant catches.size <= per_release and dish.keeps_all_of(old dish)
    invariant dish.cells == with_catches(old dish.cells, catches)
    invariant catches.size + total_gap(dish, entry, inlet_count)
      >= total_gap(old dish, entry, inlet_count)
    invariant every seat: Seat {
      if can_reach(dish, entry, seat) { can_reach(old dish, entry, seat) }
    }

    open = open_inlets(dish, entry)
    if open.is_empty() { break }
    inlet = open[rng.below(open.size)]
    caught = wander(dish, inlet, edit rng)
    prove lets_in(dish, entry, inlet)
    proof paths.still_leads(adrift(dish), adrift(old dish))

    spec before = dish
    dish.grow(caught.owner, caught.spot) catch _ { panic("a particle stops beside its crystal") }
    proof growth_opens_no_way(before, dish, entry, caught.owner, caught.spot)
    proof growth_takes_one_step(before, dish, entry, caught.owner, caught.spot, inlet_count)
    catches.push(caught)
  }

  catches
}

// Follows one particle until it touches a crystal. That happens sooner or later, because it's never
// trapped.
fn wander(dish: Dish, inlet: Inlet, edit rng: Rng) -> Catch {
  require dish.cells[spot_of(inlet)] is :empty
  claim result.inlet == inlet
  claim can_visit(dish, inlet, result.spot) and dish.borders(result.owner, result.spot)
  claim never panics

  is_free = drift_map(dish)
  var spot = spot_of(inlet)
  proof paths.leads_to_itself(is_free, spot)
  while is_free[spot] {
    // The walk so far is itself the path that shows that the particle can get here.
    invariant can_visit(dish, inlet, spot)

    // It can still stick, so there's a step to take.
    proof is_never_trapped(dish, inlet, spot)
    proof has_a_step(dish, spot)
    steps = steps_from(dish, spot)
    next = steps[rng.below(steps.size)]
    proof paths.leads_one_further(is_free, spot_of(inlet), spot, next)
    spot = next
  }

  tips = tips_around(dish, spot)
  Catch { inlet, spot, owner: dish.owner_of(tips[rng.below(tips.size)]) }
}

// ## Lemmas

// If a particle from this inlet could never stick, the spots that it drifts through would have only
// glass and the rim around them, and the inlet would be cut off.
proof fn can_stick_from_inlet(dish: Dish, inlet: Inlet) {
  require dish.cells[spot_of(inlet)] is :empty
  claim can_stick(dish, spot_of(inlet))

  if can_stick(dish, spot_of(inlet)) { return }
  from = spot_of(inlet)
  pool = range_list(0, spot_count)
    .map(spot => leads(adrift(dish), from, spot) and dish.cells[spot] is not :crystal(_))
  paths.leads_to_itself(adrift(dish), from)
  prove every spot: Spot, next: Spot {
    if pool[spot] and dish.cells[spot] is :empty and touches(spot, next) { pool[next] }
  } by {
    paths.leads_one_further(adrift(dish), from, spot, next)
  }

  paths.cannot_escape(unblocked(dish.cells), pool, from)

  // The dish's own claim says that a path does lead to a crystal, and the pool has none.
  prove feeds_a_crystal(dish.cells, inlet)
}

proof fn has_a_step(dish: Dish, from: Spot) {
  require is_adrift(dish, from), can_stick(dish, from)
  claim any next: Spot { touches(from, next) and dish.cells[next] is :empty }

  if any next: Spot { touches(from, next) and dish.cells[next] is :empty } { return }

  // With no step to take, it could never leave this spot, and so could never stick.
  stuck = range_list(0, spot_count).map(spot => spot == from or dish.cells[spot] is not :empty)
  paths.cannot_escape(adrift(dish), stuck, from)
}

proof fn growth_opens_no_way(before: Dish, after: Dish, entry: Entry, owner: Seat, grown: Spot) {
  require before.cells[grown] is :empty
  require after.cells == before.cells.with_item_at(grown, Cell.crystal(owner))
  claim every seat: Seat {
    if seat != owner and can_reach(after, entry, seat) { can_reach(before, entry, seat) }
  }

  paths.still_leads(adrift(after), adrift(before))
}

spec fn is_within_two(a: Spot, b: Spot) -> Bool {
  opaque
  (a % grid.side - b % grid.side).abs() + (a / grid.side - b / grid.side).abs() <= 2
}

// A new cell narrows a gap by one at most, and only within two steps. No two inlets are both so
// near.
proof fn growth_takes_one_step(
  before: Dish,
  after: Dish,
  entry: Entry,
  owner: Seat,
  grown: Spot,
  last: Int,
) {
  require before.cells[grown] is :empty, not is_adrift(before, grown)
  require after.cells == before.cells.with_item_at(grown, Cell.crystal(owner))

  spec lost = total_gap(before, entry, last) - total_gap(after, entry, last)
  claim lost <= 0
    or (lost == 1 and any inlet: Inlet { inlet <= last and is_within_two(spot_of(inlet), grown) })

  if not (1 <= last <= inlet_count) { return }
  growth_takes_one_step(before, after, entry, owner, grown, last - 1)
  narrows_only_nearby(before, after, owner, grown, spot_of(last))
}

proof fn narrows_only_nearby(before: Dish, after: Dish, owner: Seat, grown: Spot, spot: Spot) {
  require before.cells[grown] is :empty, not is_adrift(before, grown)
  require after.cells == before.cells.with_item_at(grown, Cell.crystal(owner))
  claim gap(before, spot) - gap(after, spot) <= if is_within_two(spot, grown) { 1 } else { 0 }
}
