// Reads a map back from the text that a player is sent, for the tests in src/ and the scripts here.
// It takes nothing from src/picture, which it helps to check.
import ../src/grid { Spot }

const heading = "   a b c d e f"

// A row has its number, two characters for each spot, a gap, and then a line of the panel.
const spots_start = 3
const spot_width = 2
const spots_end = spots_start + 19 * spot_width
const panel_start = spots_end + 2

const panel_lines_per_seat = 4  // The last is blank.

pub data PrintedMap { rows: List<Text> }

pub fn last_map(text: Str) -> PrintedMap {
  if not text.contains(heading) { panic("there's no map in: {text}") }
  map = text.split_text(heading).last() else panic("a split has a last part")
  PrintedMap { rows: map.lines()[1..=19].map(row => row.pad_end(panel_start)) }
}

// ## The dish

// What's drawn at this spot, such as ". " or "A*".
pub fn PrintedMap.symbol(self, spot: Spot) -> Str {
  column = spots_start + spot % 19 * spot_width
  @rows[spot / 19][column..column + spot_width]
}

// The names of the spots that have this mark in either case, in reading order.
pub fn PrintedMap.marked(self, mark: u8) -> List<Text> {
  List
    .filled_by(grid.spot_count, spot => spot)
    .filter(spot => @symbol(spot)[0].lower_ascii() == mark)
    .map(spot => grid.name(spot))
}

// In reading order.
pub fn PrintedMap.open_inlets(self) -> List<Int> { @rows.flat_map(row => inlets_in_row(row)) }

pub fn inlets_in_row(row: Str) -> List<Int> {
  row.first_bytes(spots_end)[spots_start..].bytes.filter_map(mark => mark.to_digit(10))
}

// ## The panel

// The three lines about this seat: its player and size, its chance, and its tips.
pub fn PrintedMap.panel(self, seat: Int) -> List<Text> {
  first = seat * panel_lines_per_seat
  @rows[first..first + 3].map(row => "{row[panel_start..].trim()}")
}

pub fn PrintedMap.cells_of(self, player: Str) -> Int {
  for seat in 0..4 {
    if @panel(seat)[0].words().list() is [_, name, .., size, _]
        and name.trim_suffix(",") == player {
      return size.to_int() else panic("{size} isn't a size")
    }
  }

  panic("{player} isn't on the map")
}
