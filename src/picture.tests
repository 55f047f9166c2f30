import random
import ./samples { cluttered, grow_along, spots }

expect [1e-30, 0.0099, 0.01, 0.126, 0.99, 0.996, 1.0].map(percent)
  == ["<1%", "<1%", "1%", "13%", "99%", ">99%", "100%"]

test "a map shows crystals, glass, open inlets and the hungriest tips" {
  var board = Dish.new(3)
  grow_along(edit board, 0, "j6 j5 k5 l5 m5 m4 m3 m2 m1 i6 h6 g6")
  grow_along(edit board, 1, "n12 o12 m13 m14")
  board.set_baffle(spots("f12 h12 g11 g13"))
  players = [Player { name: "ann" }, Player { name: "bob" }, Player { name: "cy", has_left: true }]
  map = draw(board, players, forecast.forecast(board, :any_inlet))
  expect map == """
       a b c d e f g h i j k l m n o p q r s
     1             8 . . . . . a               a: ann, 13 cells
     2         . . . . . . . . a . .              49% chance
     3       . . . . . . . . . a . . .            tips g6 23%, m5 5%, j7 4%
     4     . . . . . . . . . . a . . . .
     5   . . . . . . . . a a a A*. . . . .     b: bob, 5 cells
     6   . . . . . A*a a a . . . . . . . .        51% chance
     7 7 . . . . . . . . A*. . . . . . . . 2      tips m14 24%, o12 18%, m12 5%
     8 . . . . . . . . . . . . . . . . . . .
     9 . . . . . . . . . . . . . . . . . . .   c: cy (left), 1 cell
    10 . . . . . . . . . . . . . . . . . . .      no chance
    11 . . . . . . # . . . . . . . . . . . .
    12 . . . . . # c # . . . . B*b B*. . . .
    13 6 . . . . . # . . . . . b . . . . . 3   A*  one of a's hungriest tips
    14   . . . . . . . . . . . B*. . . . .     1-8 open inlet    # glass
    15   . . . . . . . . . . . . . . . . .
    16     . . . . . . . . . . . . . . .
    17       . . . . . . . . . . . . .
    18         . . . . . . . . . . .
    19             5 . . . . . 4

    """
}

test "a map fits in 80 columns" (seed: u64) {
  var rng = random.new(seed)
  board = cluttered(4, edit rng)
  players = List.filled(4, Player { name: "abcdefghijkl", has_left: true })
  expect draw(board, players, forecast.forecast(board, :any_inlet))
    .lines()
    .all(line => line.size <= 80)
}
