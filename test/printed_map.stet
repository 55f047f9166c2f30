// Where things are in the map that a player is sent, for scripts and tests that read it back. It
// takes nothing from src/picture, which it helps to check.

// A row has its number, two characters for each spot, and then a line of the panel.
const spots_start = 3
const spot_width = 2
const spots_end = spots_start + 19 * spot_width

pub fn inlets_in_row(row: Str) -> List<Int> {
  row.bytes.first_items(spots_end)[spots_start..].filter_map(mark => mark.to_digit(10))
}
