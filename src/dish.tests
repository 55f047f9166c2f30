import ./samples { cover_inlet_1, grow_along, spot, spots, walled_in }

test "each player starts with one cell" {
  players = each(2, 3, 4)
  dish = Dish.new(players)
  for seat in 0..max_players {
    expect dish.size_of(seat) == if seat < players { 1 } else { 0 }
  }
}

test "a crystal grows from the sides of its own cells, and nowhere else" {
  var dish = Dish.new(2)
  grow_along(edit dish, 0, "h10 i10 j10 k10 l10")
  expect dish.size_of(0) == 6

  expect dish.grow(0, spot("f9")) fails :not_by_crystal   // by a corner
  expect dish.grow(0, spot("n10")) fails :not_by_crystal  // by the other crystal
  expect dish.grow(0, spot("m10")) fails :occupied
  expect dish.grow(0, spot("g10")) fails :occupied
  expect dish.grow(0, spot("a1")) fails :outside_dish
  expect dish.grow(2, spot("f10")) fails :not_by_crystal
}

test "every inlet is on the rim" {
  dish = Dish.new(4)
  inlet = spot_of(each(1..=inlet_count))
  expect dish.cells[inlet] is :empty
  expect grid.neighbors(inlet).count(other => dish.cells[other] is :empty) == 2
}

test "a baffle needs empty spots, and is set whole or not at all" {
  var dish = Dish.new(2)
  expect dish.set_baffle(spots("e10 f10 g10")) fails :occupied
  expect dish.set_baffle(spots("e2 d2 c2")) fails :outside_dish
  expect dish.cells == Dish.new(2).cells

  dish.set_baffle(spots("f9 f10 f11"))
  expect dish.set_baffle(spots("f11")) fails :occupied
  expect dish.grow(0, spot("f10")) fails :occupied
}

test "a baffle can't cover an inlet, or close the last gap around one" {
  var dish = Dish.new(2)
  expect dish.set_baffle(spots("m1")) fails :cuts_off_inlet

  dish.set_baffle(spots("l1"))
  expect dish.set_baffle(spots("m2")) fails :cuts_off_inlet
}

test "glass can wall in one crystal, but not the last that's in reach" {
  var dish = walled_in()
  dish.set_baffle(spots("l10 n10 m9"))
  expect dish.set_baffle(spots("m11")) fails :cuts_off_inlet
}

test "glass can split the dish, if each half has a crystal" {
  var dish = Dish.new(2)
  dish.set_baffle(List.filled_by(grid.side, row => grid.at(9, row)))
  expect samples.wall_in_first_seed(edit dish) fails :cuts_off_inlet
}

test "an inlet that a crystal covers isn't cut off" {
  var dish = Dish.new(2)
  cover_inlet_1(edit dish)
  dish.set_baffle(spots("l1"))
}

test "a crystal turns to glass whole, and nothing else changes" {
  var dish = Dish.new(3)
  grow_along(edit dish, 0, "j6 k6 j8")
  grow_along(edit dish, 1, "m11 m10 m9 m8 l8 k8")
  var expected = copy dish.cells
  for at in spots("j7 j6 k6 j8") { expected[at] = :glass }

  expect dish.turn_to_glass(0) and dish.cells == expected
  expect dish.grow(1, spot("j8")) fails :occupied
  expect dish.set_baffle(spots("j7")) fails :occupied
  expect dish.grow(0, spot("i7")) fails :not_by_crystal
}

test "an inlet that a crystal covered stays closed under its glass, and bars no baffle" {
  var dish = Dish.new(3)
  grow_along(edit dish, 1, "m11 m10 m9 m8 m7 m6 m5 m4 m3 m2 m1")
  expect dish.turn_to_glass(1) and dish.cells[spot("m1")] is :glass

  dish.set_baffle(spots("c4"))
  expect dish.set_baffle(spots("g1")) fails :cuts_off_inlet
  expect dish.turn_to_glass(0)
}

test "a crystal doesn't turn to glass while an open inlet leads to no other" {
  var dish = Dish.new(3)
  grow_along(edit dish, 1, "m11 m10 m9 m8 m7 m6 m5 m4 m3 m2")
  if each(true, false) { dish.set_baffle(spots("l1")) } else { grow_along(edit dish, 1, "l2 l1") }
  before = copy dish
  expect not dish.turn_to_glass(1) and dish == before

  grow_along(edit dish, 1, "m1")
  expect dish.turn_to_glass(1)
}
