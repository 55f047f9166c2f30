// What it means for one spot to lead to another, and the search that finds out. The rules about
// seeds, baffles and particles are all stated in these terms.
import ./grid { Spot, spot_count, touches }

// Each spot of a path touches the next. `passable` has a Bool for each spot, and a path can end on
// one that's false, but can't go on from it.
pub spec fn is_path(passable: [Bool], path: [Spot], from: Spot, to: Spot) -> Bool {
  passable.size == spot_count
    and path.size > 0
    and path[0] == from
    and path[path.size - 1] == to
    and every i in 1..path.size { passable[path[i - 1]] and touches(path[i - 1], path[i]) }
}

pub spec data Path { spots: List<Spot> }

pub spec fn leads(passable: [Bool], from: Spot, to: Spot) -> Bool {
  opaque
  any path: Path { is_path(passable, path.spots, from, to) }
}

// Marks every spot that `from` leads to.
pub fn reach(passable: [Bool], from: Spot) -> List<Bool> {
  require passable.size == spot_count
  claim result.size == spot_count
  claim every spot: Spot { result[spot] == leads(passable, from, spot) }

  var reached = List.filled(spot_count, false), pending: List<Spot> = [from]
  reached[from] = true
  proof leads_to_itself(passable, from)
  while pending.pop() is some(spot) {
    invariant every each in pending { reached[each] }
    invariant every each: Spot {
      if reached[each] { leads(passable, from, each) }
    }

    // The marked spots can be left only by way of one that's pending.
    invariant every each: Spot { pending.has(each) or has_spread(passable, reached, each) }

    if not passable[spot] { continue }
    around = grid.neighbors(spot)
    for i, next in around {
      invariant every each in around[..i] { reached[each] }
      invariant every each: Spot {
        each == spot or pending.has(each) or has_spread(passable, reached, each)
      }

      if reached[next] { continue }
      proof leads_one_further(passable, from, spot, next)
      reached[next] = true
      pending.push(next)
    }
  }

  // Nothing is pending, so no path leads out of what's marked, and the search has missed nothing.
  proof cannot_escape(passable, reached, from)
  reached
}

// ## Lemmas

// No path can leave the marked spots by way of this one.
pub spec fn has_spread(passable: [Bool], marked: [Bool], spot: Spot) -> Bool {
  passable.size == spot_count and marked.size == spot_count and every next: Spot {
    if marked[spot] and passable[spot] and touches(spot, next) { marked[next] }
  }
}

proof fn path_leads(passable: [Bool], path: Path, from: Spot, to: Spot) {
  require is_path(passable, path.spots, from, to)
  claim leads(passable, from, to)
}

pub proof fn leads_to_itself(passable: [Bool], spot: Spot) {
  require passable.size == spot_count
  claim leads(passable, spot, spot)

  path_leads(passable, Path { spots: [spot] }, spot, spot)
}

pub proof fn leads_one_further(passable: [Bool], from: Spot, to: Spot, next: Spot) {
  require passable.size == spot_count, leads(passable, from, to), passable[to], touches(to, next)
  claim leads(passable, from, next)

  prove every path: Path {
    if is_path(passable, path.spots, from, to) { leads(passable, from, next) }
  } by {
    path_leads(passable, Path { spots: path.spots + [next] }, from, next)
  }
}

pub proof fn leads_on(passable: [Bool], from: Spot, by_way_of: Spot, to: Spot) {
  require passable.size == spot_count
  require leads(passable, from, by_way_of), leads(passable, by_way_of, to)
  claim leads(passable, from, to)

  marked = range_list(0, spot_count).map(spot => leads(passable, from, spot))
  prove every spot: Spot, next: Spot {
    if marked[spot] and passable[spot] and touches(spot, next) { marked[next] }
  } by {
    leads_one_further(passable, from, spot, next)
  }

  // No path leaves the spots that `from` leads to, and `by_way_of` is one of them.
  cannot_escape(passable, marked, by_way_of)
}

// A path can be walked backward, unless it ends on a spot that isn't passable.
pub proof fn leads_back(passable: [Bool], from: Spot, to: Spot) {
  require passable.size == spot_count, leads(passable, from, to), passable[to]
  claim leads(passable, to, from)

  marked = range_list(0, spot_count).map(spot => not passable[spot] or leads(passable, spot, from))
  leads_to_itself(passable, from)
  prove every spot: Spot, next: Spot {
    if marked[spot] and passable[spot] and touches(spot, next) and passable[next] { marked[next] }
  } by {
    leads_one_further(passable, next, next, spot)
    leads_on(passable, next, spot, from)
  }

  // So each passable spot on a path from `from` has a way back.
  cannot_escape(passable, marked, from)
}

// Making more spots passable breaks no path.
pub proof fn still_leads(passable: [Bool], wider: [Bool]) {
  require passable.size == spot_count, wider.size == spot_count
  require every spot: Spot {
    if passable[spot] { wider[spot] }
  }

  claim every from: Spot, to: Spot {
    if leads(passable, from, to) { leads(wider, from, to) }
  }
}

pub proof fn cannot_escape(passable: [Bool], marked: [Bool], from: Spot) {
  require marked.size == spot_count, marked[from]
  require every spot: Spot { has_spread(passable, marked, spot) }
  claim every to: Spot {
    if leads(passable, from, to) { marked[to] }
  }
}

test "a search enters a diagonal wall, and doesn't slip through it" {
  distance = List.filled_by(spot_count, spot => grid.column_of(spot) + grid.row_of(spot))
  expect reach(distance.map(steps => steps != 5), 0) == distance.map(steps => steps <= 5)
}
