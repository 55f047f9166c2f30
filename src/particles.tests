import ./samples { cover_inlet_1, grow_along, spot, spots, walled_in }

test "a walled-in crystal catches nothing" (seed: u64) {
  var dish = walled_in(), rng = random.new(seed)
  for _ in 0..3 { _ = release(edit dish, :any_inlet, edit rng) }

  expect dish.size_of(0) == 1 and dish.size_of(1) == 10
}

test "a particle sticks where it first touches a crystal" (seed: u64) {
  var dish = Dish.new(2), rng = random.new(seed)
  grow_along(edit dish, 1, "m9 m8 m7 m6 m5")
  dish.set_baffle(spots("l1 l2 l3 l4 n2 n3 n4"))
  expect release(edit dish, :only(1), edit rng)
    == spots("m4 m3 m2").map(at => Catch { inlet: 1, spot: at, owner: 1 })
}

test "a release stops when its inlet is covered, and that inlet stays closed" (seed: u64) {
  var dish = Dish.new(2), rng = random.new(seed)
  grow_along(edit dish, 1, "m9 m8 m7 m6 m5 m4 m3 m2")
  expect release(edit dish, :only(1), edit rng) == [Catch { inlet: 1, spot: spot("m1"), owner: 1 }]
  expect open_inlets(dish, :any_inlet) == [2, 3, 4, 5, 6, 7, 8]
  expect release(edit dish, :only(1), edit rng) == []
}

test "a particle that touches two crystals at once may go to either" {
  var dish = Dish.new(2), rng = random.new(1)
  grow_along(edit dish, 0, "h10 i10 j10 k10 k9 k8 k7 k6 k5 k4 k3 k2 k1 l1")
  grow_along(edit dish, 1, "m9 m8 m7 m6 m5 m4 m3 m2")
  owners = List.filled_by(1000, _ => wander(dish, 1, edit rng).owner)
  expect 450 < owners.count(owner => owner == 0) < 550
}

test "a particle that touches three cells at once is as likely to go to each" {
  // From inlet 1 a particle can only step to m2, which has a different crystal on each other side.
  var dish = Dish.new(3), rng = random.new(1)
  dish.set_baffle(spots("l1"))
  grow_along(edit dish, 0, "j6 j5 j4 j3 j2 k2 l2")
  grow_along(edit dish, 1, "m11 m10 m9 m8 m7 m6 m5 m4 m3")
  grow_along(edit dish, 2, "g13 g14 h14 i14 j14 k14 l14 m14 n14 o14")
  grow_along(edit dish, 2, "o13 o12 o11 o10 o9 o8 o7 o6 o5 o4 o3 o2 n2")
  owners = List.filled_by(3000, _ => wander(dish, 1, edit rng).owner)
  for seat in 0..3 { expect 900 < owners.count(owner => owner == seat) < 1100 }
}

test "each particle of a release draws its own inlet, evenly from those that are open" {
  set_time_limit(120s)
  var dish = Dish.new(2), rng = random.new(1)
  cover_inlet_1(edit dish)

  // Seven inlets are open, so each of their 343 sequences should come up about 20 times.
  var counts = Map<List<Inlet>, Int>()
  for _ in 0..343 * 20 {
    var trial = copy dish
    counts.increment(release(edit trial, :any_inlet, edit rng).map(caught => caught.inlet))
  }

  expect counts.size == 343 and counts.all((inlets, _) => inlets.size == 3 and not inlets.has(1))

  // This chi-square has a mean of 342 and a deviation of 26.
  expect counts.values().sum(count => (count - 20) * (count - 20)) / 20 < 342 + 4 * 26
}
