// Helpers for tests that set up a game, or a dish by naming its spots.
import random { Rng }
import ./dish { Dish, PlayerCount, Seat }
import ./game { Game }
import ./grid { Spot }
import ./particles

// When a game begins. Most tests let no time pass.
pub const outset = MonotonicTime.distant_past()

pub fn new_game(names: [Text]) -> Game { Game.new(names, 120s, outset) }

pub fn spot(name: Str) -> Spot { grid.parse(name) else panic("there's no spot {name}") }

// Grows a crystal through spots such as "f10 e10 d10".
pub fn grow_along(edit dish: Dish, owner: Seat, names: Str) {
  for name in names.words() { dish.grow(owner, spot(name)) }
}

pub fn spots(names: Str) -> List<Spot> { names.words().map(name => spot(name)) }

// Returns a dish that's part of the way through a game, with glass strewn at random.
pub fn cluttered(players: PlayerCount, edit rng: Rng) -> Dish {
  var dish = Dish.new(players)
  for _ in 0..rng.below(4) {
    for _ in 0..rng.below(50) {
      dish.set_baffle([rng.below(grid.spot_count)]) catch _ {}
    }

    for _ in 0..rng.below(8) { _ = particles.release(edit dish, :any_inlet, edit rng) }
  }

  dish
}
