// The dish and what's in it. Other modules can change it only through the methods here.
import ./grid { Spot, spot_count, touches }
import ./paths { leads }

pub const max_players = 4

pub type PlayerCount = Int where 2 <= it <= max_players

// A player's place in the order of play, which also names their crystal.
pub type Seat = Int where 0 <= it < max_players

pub type Cell = outside | empty | glass | crystal(owner: Seat)

pub type Dish {
  pub readonly cells: List<Cell>,  // by spot
  pub readonly seeds: List<Spot>,  // by seat
} where cells.size == spot_count
  // **Every crystal cell is connected to its owner's seed,** by cells of the same crystal.
  claim every spot: Spot { is_rooted(@cells, @seeds, spot) }

pub spec fn is_rooted(cells: [Cell], seeds: [Spot], spot: Spot) -> Bool {
  cells.size == spot_count
    and if cells[spot] is :crystal(owner) {
      owner < seeds.size and leads(crystal_of(cells, owner), seeds[owner], spot)
    }
}

pub spec fn crystal_of(cells: [Cell], owner: Seat) -> [Bool] {
  cells.map(cell => cell == :crystal(owner))
}

pub table Refusal | message: Str {
  outside_dish    | "That's outside the dish."
  occupied        | "That spot isn't empty."
  not_by_crystal  | "A new cell has to share a side with your crystal."
}

// ## A new dish

// The dish is the largest disk that fits on the grid.
fn is_in_dish(spot: Spot) -> Bool {
  across = grid.column_of(spot) - grid.side / 2
  down = grid.row_of(spot) - grid.side / 2
  across * across + down * down <= 90
}

// A square grid has no symmetry for three, so their seeds are placed for nearly equal chances.
table seeds_for(players: PlayerCount) -> List<Spot> {
  2    => [grid.at(6, 9), grid.at(12, 9)]
  3    => [grid.at(9, 6), grid.at(12, 11), grid.at(6, 11)]
  else => [grid.at(6, 6), grid.at(12, 6), grid.at(12, 12), grid.at(6, 12)]
}

pub fn Dish.new(players: PlayerCount) -> Dish {
  claim result.seeds.size == players
  claim every seat in 0..players { result.cells[result.seeds[seat]] == :crystal(seat) }

  seeds = seeds_for(players)
  var cells =
    List.filled_by(spot_count, spot => if is_in_dish(spot) { Cell.empty } else { :outside })
  for seat, seed in seeds {
    invariant cells.size == spot_count
    invariant every done in 0..seat { cells[seeds[done]] == :crystal(done) }
    invariant every spot: Spot {
      if cells[spot] is :crystal(owner) { owner < seat and seeds[owner] == spot }
    }

    cells[seed] = :crystal(seat)
  }

  prove every spot: Spot { is_rooted(cells, seeds, spot) } by {
    if cells[spot] is :crystal(owner) { paths.leads_to_itself(crystal_of(cells, owner), spot) }
  }

  Dish { cells, seeds }
}

// ## Crystals

pub fn Dish.size_of(self, owner: Seat) -> Size { @cells.count(cell => cell == :crystal(owner)) }

pub spec fn Dish.borders(self, owner: Seat, spot: Spot) -> Bool {
  any other: Spot { touches(spot, other) and @cells[other] == :crystal(owner) }
}

fn Dish.check_empty(self, spot: Spot) {
  match @cells[spot] {
    :empty => {}
    :outside => fail Refusal.outside_dish
    :glass | :crystal(_) => fail Refusal.occupied
  }
}

// Adds one cell to a crystal. This is the only way that one grows, by hand or by a particle.
pub fn Dish.grow(edit self, owner: Seat, spot: Spot) fails Refusal {
  claim succeeds == (old @cells[spot] is :empty and (old self).borders(owner, spot))
  claim @cells
    == if succeeds { (old @cells).with_item_at(spot, :crystal(owner)) } else { old @cells }
  claim @seeds == old @seeds

  @check_empty(spot)
  parent = grid.neighbors(spot).first_where(other => @cells[other] == :crystal(owner))
    else fail Refusal.not_by_crystal

  proof growth_stays_rooted(@cells, @seeds, owner, parent, spot)
  @cells[spot] = :crystal(owner)
}

// ## Lemmas

proof fn growth_stays_rooted(cells: [Cell], seeds: [Spot], owner: Seat, parent: Spot, spot: Spot) {
  require cells.size == spot_count, every each: Spot { is_rooted(cells, seeds, each) }
  require cells[spot] is :empty, cells[parent] == :crystal(owner), touches(parent, spot)
  claim every each: Spot {
    is_rooted(cells.with_item_at(spot, :crystal(owner)), seeds, each)
  }

  after = cells.with_item_at(spot, :crystal(owner))
  crystals_stay_rooted(cells, after, seeds)
  prove is_rooted(after, seeds, parent)
  paths.leads_one_further(crystal_of(after, owner), seeds[owner], parent, spot)
}

proof fn crystals_stay_rooted(before: [Cell], after: [Cell], seeds: [Spot]) {
  require before.size == spot_count, after.size == spot_count
  require every spot: Spot { is_rooted(before, seeds, spot) }
  require every spot: Spot {
    if before[spot] is :crystal(_) { after[spot] == before[spot] }
  }

  claim every spot: Spot {
    if before[spot] is :crystal(_) { is_rooted(after, seeds, spot) }
  }

  prove every spot: Spot {
    if before[spot] is :crystal(_) { is_rooted(after, seeds, spot) }
  } by {
    prove is_rooted(before, seeds, spot)
    if before[spot] is :crystal(owner) {
      paths.still_leads(crystal_of(before, owner), crystal_of(after, owner))
    }
  }
}
