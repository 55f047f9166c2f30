// The dish and what's in it. Other modules can change it only through the methods here.
import ./grid { Spot, spot_count, touches }
import ./paths { leads }

pub const max_players = 4

pub type PlayerCount = Int where 2 <= it <= max_players

// A player's place in the order of play, which also names their crystal.
pub type Seat = Int where 0 <= it < max_players

pub type Cell = outside | empty | glass | crystal(owner: Seat)

// Players know an inlet by its number, counted clockwise from the top.
pub const inlet_count = 8
pub type Inlet = Int where 1 <= it <= inlet_count

pub table spot_of(inlet: Inlet) -> Spot {
  1    => grid.at(12, 0)
  2    => grid.at(18, 6)
  3    => grid.at(18, 12)
  4    => grid.at(12, 18)
  5    => grid.at(6, 18)
  6    => grid.at(0, 12)
  7    => grid.at(0, 6)
  else => grid.at(6, 0)
}

pub type Dish {
  pub readonly cells: List<Cell>,  // by spot
  pub readonly seeds: List<Spot>,  // by seat
} where cells.size == spot_count
  // **Every crystal cell is connected to its owner's seed,** by cells of the same crystal.
  claim every spot: Spot { is_rooted(@cells, @seeds, spot) }

  // **No open inlet is cut off from every crystal.**
  claim every inlet: Inlet {
    if @cells[spot_of(inlet)] is :empty { feeds_a_crystal(@cells, inlet) }
  }

pub spec fn is_rooted(cells: [Cell], seeds: [Spot], spot: Spot) -> Bool {
  cells.size == spot_count
    and if cells[spot] is :crystal(owner) {
      owner < seeds.size and leads(crystal_of(cells, owner), seeds[owner], spot)
    }
}

pub spec fn crystal_of(cells: [Cell], owner: Seat) -> [Bool] {
  cells.map(cell => cell == :crystal(owner))
}

// A change leaves each inlet that was open leading to a crystal. The cells from before say which
// were open, since in those from after, an inlet under new glass would pass for a closed one.
pub spec fn cuts_off_no_inlet(before: [Cell], after: [Cell]) -> Bool {
  before.size == spot_count and every inlet: Inlet {
    if before[spot_of(inlet)] is :empty { feeds_a_crystal(after, inlet) }
  }
}

pub spec fn feeds_a_crystal(cells: [Cell], inlet: Inlet) -> Bool {
  cells.size == spot_count and any spot: Spot {
    cells[spot] is :crystal(_) and leads(unblocked(cells), spot_of(inlet), spot)
  }
}

pub spec fn unblocked(cells: [Cell]) -> [Bool] { cells.map(cell => cell is :empty | :crystal(_)) }

pub table Refusal | message: Str {
  outside_dish    | "That's outside the dish."
  occupied        | "That spot isn't empty."
  not_by_crystal  | "A new cell has to share a side with your crystal."
  cuts_off_inlet  | "That baffle would cut an inlet off from every crystal."
}

// ## A new dish

// The dish is the largest disk that fits on the grid.
fn is_in_dish(spot: Spot) -> Bool {
  across = grid.column_of(spot) - grid.side / 2
  down = grid.row_of(spot) - grid.side / 2
  across * across + down * down <= 90
}

// A square grid has no symmetry for three, so their seeds are placed for nearly equal chances.
table seeds_for(players: PlayerCount) -> List<Spot> {
  2    => [grid.at(6, 9), grid.at(12, 9)]
  3    => [grid.at(9, 6), grid.at(12, 11), grid.at(6, 11)]
  else => [grid.at(6, 6), grid.at(12, 6), grid.at(12, 12), grid.at(6, 12)]
}

pub fn Dish.new(players: PlayerCount) -> Dish {
  claim result.seeds.size == players
  claim every seat in 0..players { result.cells[result.seeds[seat]] == :crystal(seat) }

  seeds = seeds_for(players)
  var cells =
    List.filled_by(spot_count, spot => if is_in_dish(spot) { Cell.empty } else { :outside })
  for seat, seed in seeds {
    invariant every spot: Spot {
      if cells[spot] is :crystal(owner) { owner < seat and seeds[owner] == spot }
    }

    cells[seed] = :crystal(seat)
  }

  prove every spot: Spot { is_rooted(cells, seeds, spot) } by {
    if cells[spot] is :crystal(owner) { paths.leads_to_itself(crystal_of(cells, owner), spot) }
  }

  // A new dish has no earlier cells, so its own say which inlets are open.
  if not feeds_open_inlets(before: cells, after: cells) {
    panic("a dish without glass is all one pool")
  }

  Dish { cells, seeds }
}

// ## Crystals

pub fn Dish.size_of(self, owner: Seat) -> Size { @cells.count(cell => cell == :crystal(owner)) }

// It has none once it has turned to glass.
pub fn Dish.has_crystal(self, owner: Seat) -> Bool { @cells.has(:crystal(owner)) }

pub fn Dish.owner_of(self, spot: Spot) -> Seat {
  :crystal(owner) = @cells[spot] else panic("only a crystal cell has an owner")
  owner
}

// No crystal cell or glass has been removed, or has changed hands.
pub spec fn Dish.keeps_all_of(self, earlier: Dish) -> Bool {
  @seeds == earlier.seeds and every spot: Spot {
    earlier.cells[spot] is :empty or @cells[spot] == earlier.cells[spot]
  }
}

pub spec fn Dish.borders(self, owner: Seat, spot: Spot) -> Bool {
  any other: Spot { touches(spot, other) and @cells[other] == :crystal(owner) }
}

// Finds a cell of this crystal that touches the spot.
pub fn Dish.cell_beside(self, owner: Seat, spot: Spot) -> Spot? {
  claim (result is not none) == @borders(owner, spot)
  claim if result is some(cell) { touches(cell, spot) and @cells[cell] == :crystal(owner) }

  grid.neighbors(spot).first_where(other => @cells[other] == :crystal(owner))
}

fn Dish.check_empty(self, spot: Spot) {
  match @cells[spot] {
    :empty => {}
    :outside => fail Refusal.outside_dish
    :glass | :crystal(_) => fail Refusal.occupied
  }
}

// Adds one cell to a crystal. This is the only way that one grows, by hand or by a particle.
pub fn Dish.grow(edit self, owner: Seat, spot: Spot) fails Refusal {
  claim succeeds == (old @cells[spot] is :empty and (old self).borders(owner, spot))
  claim @cells
    == if succeeds { (old @cells).with_item_at(spot, :crystal(owner)) } else { old @cells }
  claim @seeds == old @seeds

  @check_empty(spot)
  parent = @cell_beside(owner, spot) else fail Refusal.not_by_crystal

  proof growth_stays_rooted(@cells, @seeds, owner, parent, spot)
  @cells[spot] = :crystal(owner)
}

// ## Glass

pub spec fn with_glass(cells: [Cell], pane: [Spot]) -> [Cell] {
  range_list(0, cells.size)
    .map(spot => if pane.any(each => each == spot) { Cell.glass } else { cells[spot] })
}

pub fn Dish.set_baffle(edit self, pane: [Spot]) fails Refusal {
  // **A baffle on empty spots is refused exactly when it would cut an inlet off.**
  spec proposed = with_glass(old @cells, pane)
  spec has_room = every spot in pane { old @cells[spot] is :empty }
  claim succeeds == (has_room and cuts_off_no_inlet(old @cells, proposed))
  claim @cells == if succeeds { proposed } else { old @cells }
  claim @seeds == old @seeds

  for spot in pane { @check_empty(spot) }

  cells = List.filled_by(spot_count, spot => if pane.has(spot) { Cell.glass } else { @cells[spot] })
  prove cells == proposed
  if not feeds_open_inlets(@cells, cells) { fail Refusal.cuts_off_inlet }

  proof crystals_stay_rooted(@cells, cells, @seeds)
  @cells = cells
}

// These cells, with glass in place of the crystals of these owners.
pub spec fn glassed(cells: [Cell], owners: [Seat]) -> [Cell] {
  cells.map(cell => if cell is :crystal(owner) and owners.has(owner) { Cell.glass } else { cell })
}

// Some open inlet would be cut off if this crystal were glass.
pub spec fn Dish.needs(self, owner: Seat) -> Bool {
  not cuts_off_no_inlet(@cells, glassed(@cells, [owner]))
}

// Turns a whole crystal to glass, unless an open inlet leads to no other. That inlet's particles
// would wander forever.
pub fn Dish.turn_to_glass(edit self, owner: Seat) -> Bool {
  claim result == not (old self).needs(owner)
  claim @cells == if result { glassed(old @cells, [owner]) } else { old @cells }
  claim @seeds == old @seeds
  claim every seat: Seat {
    @size_of(seat) == if result and seat == owner { 0 } else { (old self).size_of(seat) }
  }

  cells = @cells.map(cell => if cell == :crystal(owner) { Cell.glass } else { cell })
  if not feeds_open_inlets(@cells, cells) { return false }

  @cells = cells
  true
}

fn feeds_open_inlets(before: [Cell], after: [Cell]) -> Bool {
  require before.size == spot_count, after.size == spot_count
  claim result == cuts_off_no_inlet(before, after)

  passable = after.map(cell => cell is not :glass | :outside)
  for inlet in 1..inlet_count + 1 {
    if before[spot_of(inlet)] is not :empty { continue }
    if not reaches_crystal(after, paths.reach(passable, spot_of(inlet))) { return false }
  }

  true
}

fn reaches_crystal(cells: [Cell], reached: [Bool]) -> Bool {
  require cells.size == spot_count, reached.size == spot_count
  claim result == any spot: Spot { cells[spot] is :crystal(_) and reached[spot] }

  for spot, cell in cells {
    if cell is :crystal(_) and reached[spot] { return true }
  }

  false
}

// ## Lemmas

pub proof fn is_still_needed(before: Dish, after: Dish, turned: Seat, owner: Seat) {
  require before.needs(owner), after.cells == glassed(before.cells, [turned])
  claim after.needs(owner)

  paths.still_leads(
    unblocked(glassed(after.cells, [owner])),
    unblocked(glassed(before.cells, [owner])),
  )
}

proof fn growth_stays_rooted(cells: [Cell], seeds: [Spot], owner: Seat, parent: Spot, spot: Spot) {
  require cells.size == spot_count, every each: Spot { is_rooted(cells, seeds, each) }
  require cells[spot] is :empty, cells[parent] == :crystal(owner), touches(parent, spot)
  claim every each: Spot {
    is_rooted(cells.with_item_at(spot, :crystal(owner)), seeds, each)
  }

  after = cells.with_item_at(spot, :crystal(owner))
  crystals_stay_rooted(cells, after, seeds)
  paths.leads_one_further(crystal_of(after, owner), seeds[owner], parent, spot)
}

proof fn crystals_stay_rooted(before: [Cell], after: [Cell], seeds: [Spot]) {
  require before.size == spot_count, after.size == spot_count
  require every spot: Spot { is_rooted(before, seeds, spot) }
  require every spot: Spot {
    if before[spot] is :crystal(_) { after[spot] == before[spot] }
  }

  claim every spot: Spot {
    if before[spot] is :crystal(_) { is_rooted(after, seeds, spot) }
  }
}
