import ./samples { grow_along, spot }

test "each player starts with one cell" {
  players = each(2, 3, 4)
  dish = Dish.new(players)
  for seat in 0..max_players {
    expect dish.size_of(seat) == if seat < players { 1 } else { 0 }
  }
}

test "a crystal grows from the sides of its own cells, and nowhere else" {
  var dish = Dish.new(2)
  grow_along(edit dish, 0, "h10 i10 j10 k10 l10")
  expect dish.size_of(0) == 6

  expect dish.grow(0, spot("f9")) fails :not_by_crystal   // by a corner
  expect dish.grow(0, spot("n10")) fails :not_by_crystal  // by the other crystal
  expect dish.grow(0, spot("m10")) fails :occupied
  expect dish.grow(0, spot("g10")) fails :occupied
  expect dish.grow(0, spot("a1")) fails :outside_dish
  expect dish.grow(2, spot("f10")) fails :not_by_crystal
}
