// Helpers for tests that set up a game, or a dish by naming its spots.
import random { Rng }
import ./dish { Cell, Dish, Inlet, PlayerCount, Seat, spot_of }
import ./game { Game, Player }
import ./grid { Spot }
import ./particles

// When a game begins. Most tests let no time pass.
pub const outset = MonotonicTime.distant_past()

// By seat.
pub const player_names: List<Text> = ["ann", "bob", "cy", "di"]

pub fn new_game(players: PlayerCount) -> Game {
  Game.new(player_names[..players].map(name => Player { name }), 120s, outset)
}

pub fn spot(name: Str) -> Spot { grid.parse(name) else panic("there's no spot {name}") }

// Grows a crystal through spots such as "f10 e10 d10".
pub fn grow_along(edit dish: Dish, owner: Seat, names: Str) {
  for name in names.words() { dish.grow(owner, spot(name)) }
}

pub fn spots(names: Str) -> List<Spot> { names.words().map(name => spot(name)) }

// Returns a dish that's part of the way through a game, with glass strewn at random.
pub fn cluttered(players: PlayerCount, edit rng: Rng) -> Dish {
  var dish = Dish.new(players)
  for _ in 0..rng.below(4) {
    for _ in 0..rng.below(50) {
      dish.set_baffle([rng.below(grid.spot_count)]) catch _ {}
    }

    for _ in 0..rng.below(8) { _ = particles.release(edit dish, :any_inlet, edit rng) }
  }

  dish
}

// Returns a cluttered dish whose crystals have grown to the rim, and often have few inlets left.
pub fn overgrown(players: PlayerCount, edit rng: Rng) -> Dish {
  var dish = cluttered(players, edit rng)
  most_open = [1, 2, 3, 7][rng.below(4)]
  while particles.open_inlets(dish, :any_inlet).size > most_open {
    _ = particles.release(edit dish, :only(rng.between(1, 8)), edit rng)
  }

  dish
}

// Sets glass on every side of the first of two seeds.
pub fn wall_in_first_seed(edit dish: Dish) { dish.set_baffle(spots("f10 h10 g9 g11")) }

// A new dish for two, in which the first crystal is walled in.
pub fn walled_in() -> Dish {
  var dish = Dish.new(2)
  wall_in_first_seed(edit dish)
  dish
}

// Grows the second of two crystals straight up from its seed, and over inlet 1.
pub fn cover_inlet_1(edit dish: Dish) { grow_along(edit dish, 1, "m9 m8 m7 m6 m5 m4 m3 m2 m1") }

// Grows a new dish's two crystals over every inlet but 6, which the first can cover at a13.
pub fn cover_all_inlets_but_one(edit dish: Dish) {
  grow_along(edit dish, 0, "g9 g8 g7 g6 g5 g4 g3 g2 g1 f7 e7 d7 c7 b7 a7")
  grow_along(edit dish, 0, "g11 g12 g13 g14 g15 g16 g17 g18 g19 f13 e13 d13 c13 b13")
  grow_along(edit dish, 1, "m9 m8 m7 m6 m5 m4 m3 m2 m1 n7 o7 p7 q7 r7 s7")
  grow_along(edit dish, 1, "m11 m12 m13 m14 m15 m16 m17 m18 m19 n13 o13 p13 q13 r13 s13 n10")
}

// The first of two crystals has a branch that goes toward inlet 7, through d7 and then these spots.
pub fn nearing_inlet_7(names: Str) -> Dish {
  var dish = Dish.new(2)
  grow_along(edit dish, 0, "g9 g8 g7 f7 e7 d7 {names}")
  grow_along(edit dish, 1, "m9 m8 m7 m6 m5 m11 m12 m13 m14 m15 l10 k10")
  dish
}

// ## A plain model of turning to glass

pub fn as_glass(cells: [Cell], owner: Seat) -> List<Cell> {
  cells.map(cell => if cell == :crystal(owner) { Cell.glass } else { cell })
}

// Spreads out from the inlet over empty spots, to see if a particle could touch a crystal.
fn is_trap(cells: [Cell], inlet: Inlet) -> Bool {
  var pool: List<Spot> = [spot_of(inlet)], done = 0
  while pool.get(done) is some(at) {
    for next in grid.neighbors(at) {
      if cells[next] is :crystal(_) { return false }
      if cells[next] is :empty { pool.push_unique(next) }
    }

    done += 1
  }

  true
}

pub fn has_trap(cells: [Cell]) -> Bool {
  [1, 2, 3, 4, 5, 6, 7, 8].any(inlet => cells[spot_of(inlet)] is :empty and is_trap(cells, inlet))
}
