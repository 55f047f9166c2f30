// The square grid that a dish is drawn on.

pub const side = 19
pub const spot_count = side * side

// A place on the grid, counted row by row from the top left.
pub type Spot = Int where 0 <= it < spot_count
pub type Coordinate = Int where 0 <= it < side

pub fn at(column: Coordinate, row: Coordinate) -> Spot { row * side + column }

pub fn column_of(spot: Spot) -> Coordinate { spot % side }

pub fn row_of(spot: Spot) -> Coordinate { spot / side }

// Two spots touch if they share a side. A corner isn't enough.
pub spec fn touches(a: Spot, b: Spot) -> Bool {
  opaque
  (a % side - b % side).abs() + (a / side - b / side).abs() == 1
}

pub fn neighbors(spot: Spot) -> List<Spot> {
  claim every other: Spot { result.has(other) == touches(spot, other) }
  claim every other in result { touches(spot, other) and touches(other, spot) }

  var found = List<Spot>()
  if row_of(spot) > 0 { found.push(spot - side) }
  if column_of(spot) > 0 { found.push(spot - 1) }
  if column_of(spot) < side - 1 { found.push(spot + 1) }
  if row_of(spot) < side - 1 { found.push(spot + side) }
  found
}

// ## Names
// Players call a spot by its column's letter and its row's number, from a1 to s19.

pub fn column_letter(column: Coordinate) -> Char { Char(u8('a' + column)) }

pub fn name(spot: Spot) -> Text { "{column_letter(column_of(spot))}{row_of(spot) + 1}" }

pub fn parse(word: Str) -> Spot? {
  column = try Coordinate.of(Int(try word.get(0)) - 'a')
  row_number = try word.bytes[1..].parse_digits(10)
  if 1 <= row_number <= side { at(column, Int(row_number) - 1) } else { none }
}

expect name(0) == "a1" and name(spot_count - 1) == "s19"
expect parse(each("", "a", "a0", "a20", "t1", "1a", "a+1", "é1", "a99999999999999999999")) is none

test "every spot's name reads back" {
  for spot in 0..spot_count { expect parse(name(spot)) == spot }
}

test "a row doesn't wrap around to the next" {
  expect neighbors(at(18, 0)).map(name) == ["r1", "s2"]
  expect neighbors(at(0, 1)).map(name) == ["a1", "b2", "a3"]
}
