// Reads a whole map back, for the tests in src/. It's a test module, so that its panic at a map
// that `stet test --for` has damaged isn't taken for the program's.
import ../src/grid { Spot }

const heading = "   a b c d e f"
const panel_start = spots_end + 2  // after a gap
const panel_lines_per_seat = 4     // The last is blank.

pub data PrintedMap { rows: List<Text> }

pub fn last_map(text: Str) -> PrintedMap {
  if not text.contains(heading) { panic("there's no map in: {text}") }
  map = text.split_text(heading).last() else panic("a split has a last part")
  PrintedMap { rows: map.lines()[1..=19].map(row => row.pad_end(panel_start)) }
}

// ## The dish

// What's drawn at this spot, such as ". " or "A*".
pub fn PrintedMap.symbol(self, spot: Spot) -> Str {
  column = spots_start + spot % 19 * spot_width
  @rows[spot / 19][column..column + spot_width]
}

// The names of the spots that have this mark in either case, in reading order.
pub fn PrintedMap.marked(self, mark: u8) -> List<Text> {
  List
    .filled_by(grid.spot_count, spot => spot)
    .filter(spot => @symbol(spot)[0].lower_ascii() == mark)
    .map(spot => grid.name(spot))
}

// In reading order.
pub fn PrintedMap.open_inlets(self) -> List<Int> { @rows.flat_map(row => inlets_in_row(row)) }

// ## The panel

// The three lines about this seat: its player and size, its chance, and its tips.
pub fn PrintedMap.panel(self, seat: Int) -> List<Text> {
  first = seat * panel_lines_per_seat
  @rows[first..first + 3].map(row => "{row[panel_start..].trim()}")
}

pub fn PrintedMap.cells_of(self, player: Str) -> Int {
  for seat in 0..4 {
    if @panel(seat)[0].words().list() is [_, name, .., size, _]
        and name.trim_suffix(",") == player {
      return size.to_int() else panic("{size} isn't a size")
    }
  }

  panic("{player} isn't on the map")
}
