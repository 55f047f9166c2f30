import random
import ../test/printed_map { last_map }
import ./dish { Inlet, PlayerCount }
import ./samples { cluttered, grow_along, spots }

expect [1e-30, 0.0099, 0.01, 0.126, 0.99, 0.996, 1.0].map(chance => percent(chance, true))
  == ["<1%", "<1%", "1%", "13%", "99%", ">99%", ">99%"]

expect percent(1.0, false) == "100%"

test "a map shows crystals, glass, open inlets and the hungriest tips" {
  var board = Dish.new(3)
  grow_along(edit board, 0, "j6 j5 k5 l5 m5 m4 m3 m2 m1 i6 h6 g6")
  grow_along(edit board, 1, "n12 o12 m13 m14")
  board.set_baffle(spots("f12 h12 g11 g13"))
  players = [Player { name: "ann" }, Player { name: "bob" }, Player { name: "cy", has_left: true }]
  map = draw(board, players, forecast.forecast(board, :any_inlet))
  expect map == """
       a b c d e f g h i j k l m n o p q r s
     1             8 . . . . . a               a: ann, 13 cells
     2         . . . . . . . . a . .              49% chance
     3       . . . . . . . . . a . . .            tips g6 23%, m5 5%, j7 4%
     4     . . . . . . . . . . a . . . .
     5   . . . . . . . . a a a A*. . . . .     b: bob, 5 cells
     6   . . . . . A*a a a . . . . . . . .        51% chance
     7 7 . . . . . . . . A*. . . . . . . . 2      tips m14 24%, o12 18%, m12 5%
     8 . . . . . . . . . . . . . . . . . . .
     9 . . . . . . . . . . . . . . . . . . .   c: cy (left), 1 cell
    10 . . . . . . . . . . . . . . . . . . .      no chance
    11 . . . . . . # . . . . . . . . . . . .
    12 . . . . . # c # . . . . B*b B*. . . .
    13 6 . . . . . # . . . . . b . . . . . 3   A*  one of a's hungriest tips
    14   . . . . . . . . . . . B*. . . . .     1-8 open inlet    # glass
    15   . . . . . . . . . . . . . . . . .
    16     . . . . . . . . . . . . . . .
    17       . . . . . . . . . . . . .
    18         . . . . . . . . . . .
    19             5 . . . . . 4

    """
}

test "a crystal isn't shown as certain beside a rival that's all but starved" {
  var board = Dish.new(2)
  grow_along(edit board, 1, "l10 n10 n11 k10 m11 l9 o10 o9 m12 k11 p9 m13 m9 j11 k9 j10 i10 k12")
  grow_along(edit board, 1, "l13 q9 p10 n12 h10 h11 j9 k8 i11 g11 j8 h9 p11 h12 g12 j12 f12 g13")
  grow_along(edit board, 1, "m14 f13 m15 n14 e12 d12 c12 h8 d11 f14 o14 c11 j13 h7 f11 l14 o13 d10")
  board.set_baffle(spots("m3 r7 q8 s11 o17 c15 r14 e8"))
  players = [Player { name: "ann" }, Player { name: "bob" }]
  lines = draw(board, players, forecast.forecast(board, :only(2))).lines()
  expect lines[2].ends_with(" <1% chance") and lines[6].ends_with(" >99% chance")
}

test "a map fits in 80 columns" (seed: u64) {
  var rng = random.new(seed)
  board = cluttered(4, edit rng)
  players = List.filled(4, Player { name: "abcdefghijkl", has_left: true })
  expect draw(board, players, forecast.forecast(board, :any_inlet))
    .lines()
    .all(line => line.size <= 80)
}

// A printed chance is the real one to the nearest point, or says which end it's within a point of.
// It's 100% just when nothing else could catch the particle.
fn reads_as(printed: Str, chance: F64, has_rival: Bool) -> Bool {
  if not has_rival { return printed == "100%" }
  if printed == "<1%" { return 0.0 < chance < 0.01 }
  if printed == ">99%" { return 0.99 < chance }
  points = printed.strip_suffix("%")?.to_int() else return false
  1 <= points <= 99 and (F64(points) - chance * 100.0).abs() <= 0.5
}

test "any map reads back as its dish and its forecast" (
  count: PlayerCount,
  seed: u64,
  chosen: Inlet?,
) {
  var rng = random.new(seed)
  board = cluttered(count, edit rng)
  prospects =
    forecast.forecast(board, if chosen is some(inlet) { :only(inlet) } else { :any_inlet })
  players = List.filled_by(count, seat => Player { name: "p{seat}" })
  map = last_map(draw(board, players, prospects))

  var starred = List<Spot>()
  for spot, cell in board.cells {
    (mark, star) = (map.symbol(spot)[0], map.symbol(spot)[1])
    if star == '*' { starred.push(spot) }
    expect match cell {
      :outside => mark == ' '
      :glass => mark == '#'
      :empty => mark == '.' or (mark.is_digit() and spot_of(Int(mark) - '0') == spot)
      :crystal(owner) => mark == if star == '*' { "ABCD"[owner] } else { "abcd"[owner] }
    }
  }

  reachable = prospects.count(prospect => prospect is not none)
  for seat, prospect in prospects {
    panel = map.panel(seat)
    size = board.cells.count(cell => cell == :crystal(seat))
    expect panel[0].starts_with("{"abcd"[seat..seat + 1]}: p{seat}, {size} cell")
    stars = starred.filter(spot => board.cells[spot] == :crystal(seat))
    known = prospect else {
      expect panel[1..] == ["no chance", ""] and stars.is_empty()
      continue
    }

    expect reads_as(panel[1].trim_suffix(" chance"), known.chance, reachable > 1)
    listed = panel[2].trim_prefix("tips ").split_text(", ").map(tip => "{tip}")
    expect listed.size == min(3, known.tips.size) and stars.size == listed.size
    for tip in known.tips {
      line = listed.first_where(each => each.starts_with("{grid.name(tip.spot)} "))
      expect (line is not none) == stars.has(tip.spot)
      printed = line else continue
      expect reads_as(printed.cut(' ').1 else "", tip.chance, reachable > 1 or known.tips.size > 1)
      expect known.tips.all(other => stars.has(other.spot) or other.chance < tip.chance + 1e-11)
    }
  }
}

type Rival = nothing | own_tip | other_crystal
type Magnitude = Int where 1 <= it <= 30

// A rival's chance is 0.1 to the power of `smallness`. The solver can be off in either direction.
test "a chance is 100% just when it has no rival, however small that is or however it's rounded" (
  rival: Rival,
  smallness: Magnitude,
) {
  board = Dish.new(2)
  slight = if rival is :nothing { 0.0 } else { 0.1.powi(smallness) }
  best = Tip { spot: board.seeds[0], chance: 1.0 - slight + each(-1e-11, 0.0, 1e-11) }
  other = Tip { spot: board.seeds[1], chance: slight }
  tips: List<Tip> = if rival is :own_tip { [best, other] } else { [best] }
  leader = Prospect { chance: tips.sum(tip => tip.chance), tips }
  prospects: List<Prospect?> = [
    leader,
    if rival is :other_crystal { Prospect { chance: slight, tips: [other] } } else { none },
  ]

  lines = draw(board, [Player { name: "ann" }, Player { name: "bob" }], prospects).lines()
  expect lines[2].ends_with(" 100% chance") == (rival is not :other_crystal)
  expect lines[3].contains(" 100%") == (rival is :nothing)
}
