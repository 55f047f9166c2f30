// Calculates each crystal's chance of catching the next particle. It solves the equations of the
// random walk, and doesn't sample it, so the same dish always gets the same forecast.
import ./banded { Band }
import ./dish { Dish, Inlet, Seat, spot_of }
import ./grid { Spot, spot_count }
import ./particles { Entry, can_reach, can_stick, can_visit, lets_in }
import ./paths

// A crystal cell, and the chance that it's the one to catch the particle.
pub data Tip { spot: Spot, chance: F64 }

// The tips are hungriest first, and their chances add up to the crystal's.
pub data Prospect { chance: F64, tips: List<Tip> }

// Returns a prospect for each seat, or none for a crystal that has no chance.
pub fn forecast(dish: Dish, entry: Entry) -> List<Prospect?> {
  // **A crystal has no chance exactly when particles can't reach it.** A search decides that, so
  // rounding can't mistake a tiny chance for none.
  claim result.size == dish.seeds.size
  claim every seat: Seat {
    if seat < result.size { (result[seat] is not none) == can_reach(dish, entry, seat) }
  }

  visited = visitable_spots(dish, entry)
  chances = tip_chances(dish, entry, visited)
  List.filled_by(dish.seeds.size, seat => if borders_any(dish, seat, visited) {
    prospect_of(dish, seat, chances)
  } else {
    none
  })
}

fn prospect_of(dish: Dish, owner: Seat, chances: [F64]) -> Prospect {
  var tips = List<Tip>()
  for spot, chance in chances {
    if chance > 0.0 and dish.cells[spot] == :crystal(owner) { tips.push(Tip { spot, chance }) }
  }

  // Tips that differ only by rounding error stay in the map's reading order.
  tips.sort_by(tip => -(tip.chance * 1e12).round())
  Prospect { chance: tips.sum(tip => tip.chance), tips }
}

// A crystal's chance, and whether any other crystal has one too.
pub data Odds { chance: F64, is_contested: Bool }

// Returns none if this crystal has no chance.
pub fn odds_of(prospects: [Prospect?], seat: Seat) -> Odds? {
  own = try prospects[seat]
  Odds { chance: own.chance, is_contested: prospects.count(prospect => prospect is not none) > 1 }
}

// ## What particles can reach

fn visitable_spots(dish: Dish, entry: Entry) -> List<Bool> {
  claim result.size == spot_count
  claim every spot: Spot {
    if result[spot] { can_stick(dish, spot) }
  }

  claim every spot: Spot {
    result[spot]
      == any inlet: Inlet { lets_in(dish, entry, inlet) and can_visit(dish, inlet, spot) }
  }

  prove every inlet: Inlet, spot: Spot {
    if lets_in(dish, entry, inlet) and can_visit(dish, inlet, spot) { can_stick(dish, spot) }
  } by {
    particles.is_never_trapped(dish, inlet, spot)
  }

  is_free = particles.drift_map(dish)
  reaches = particles.open_inlets(dish, entry).map(inlet => paths.reach(is_free, spot_of(inlet)))
  List.filled_by(
    spot_count,
    spot => dish.cells[spot] is :empty and reaches.any(reached => reached[spot]),
  )
}

fn borders_any(dish: Dish, owner: Seat, visited: [Bool]) -> Bool {
  require visited.size == spot_count
  claim result == any spot: Spot { visited[spot] and dish.borders(owner, spot) }

  for spot in 0..spot_count {
    if visited[spot] and dish.cell_beside(owner, spot) is not none { return true }
  }

  false
}

// ## How likely it is

// Returns the chance that each spot is the crystal cell that catches the particle.
fn tip_chances(dish: Dish, entry: Entry, visited: [Bool]) -> List<F64> {
  proved require visited.size == spot_count and every spot: Spot {
    if visited[spot] { can_stick(dish, spot) }
  }

  inlets = particles.open_inlets(dish, entry)
  var entering = List.filled(spot_count, 0.0)
  for inlet in inlets { entering[spot_of(inlet)] = 1.0 / F64(inlets.size) }

  is_free = particles.drift_map(dish)
  is_crossed = List.filled_by(spot_count, spot => visited[spot] and is_free[spot])
  flow = outflow(dish, is_crossed, entering)

  var chances = List.filled(spot_count, 0.0)
  for spot in 0..spot_count {
    if not visited[spot] or is_free[spot] { continue }
    landing = entering[spot] + particles.steps_from(dish, spot).sum(from => flow[from])
    tips = particles.tips_around(dish, spot)
    for tip in tips { chances[tip] += landing / F64(tips.size) }
  }

  chances
}

// Returns how many times, on average, a particle steps from each spot to any one of its neighbors.
// It leaves a spot that it crosses as often as it arrives there, which gives an equation for each:
//
//     number of steps from here * flow[here] = entering[here] + the sum of the neighbors' flows
//
// They have one solution if a particle can stick from each of those spots. Every other spot has a
// flow of 0.
fn outflow(dish: Dish, is_crossed: [Bool], entering: [F64]) -> List<F64> {
  proved require is_crossed.size == spot_count and every spot: Spot {
    if is_crossed[spot] { can_stick(dish, spot) }
  }

  rows = List.filled_by(spot_count, spot => {
    var row = List.filled(grid.side + 1, 0.0)
    row[0] = 1.0
    if is_crossed[spot] {
      steps = particles.steps_from(dish, spot)
      row[0] = F64(steps.size)
      for next in steps {
        if next > spot and is_crossed[next] { row[next - spot] = -1.0 }
      }
    }

    row
  })

  totals = List.filled_by(spot_count, spot => if is_crossed[spot] { entering[spot] } else { 0.0 })
  banded.solve(Band { rows }, totals)
}
