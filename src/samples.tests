// Helpers for tests that set up a dish by naming its spots.
import ./dish { Dish, Seat }
import ./grid { Spot }

pub fn spot(name: Str) -> Spot { grid.parse(name) else panic("there's no spot {name}") }

// Grows a crystal through spots such as "f10 e10 d10".
pub fn grow_along(edit dish: Dish, owner: Seat, names: Str) {
  for name in names.words() { dish.grow(owner, spot(name)) }
}

pub fn spots(names: Str) -> List<Spot> { names.words().map(name => spot(name)) }
