// Reads the lines that players type.
import ./dish { Inlet }
import ./game { Move }
import ./grid { Spot }

// The name of a player or a room. Others see it, so it can't hold anything that a terminal obeys.
pub type Name = Text
  where 1 <= it.size <= 12 and it.bytes.all(byte => byte is 'a'..='z' | '0'..='9')

pub type Command = join(room: Name, player: Name) | start | play(Move)

// Why a line isn't a command. The hint never quotes the line.
pub data Mistyped { hint: Text }

// Case and extra spaces don't matter.
pub fn parse(line: [u8]) -> Command fails Mistyped {
  text = line.utf8_lossy().lower_ascii()
  match text.words().list() {
    ["join", room, player] => :join(parse_name(room), parse_name(player))
    ["start"] => :start
    ["grow", spot] => :play(:grow(parse_spot(spot)))
    ["baffle", spot] => :play(:baffle(parse_spot(spot), parse_spot(spot)))
    ["baffle", from, to] => :play(:baffle(parse_spot(from), parse_spot(to)))
    ["inlet", number] => :play(:inlet(parse_inlet(number)))
    else => fail Mistyped { hint: "That isn't a command." }
  }
}

fn parse_name(word: Str) -> Name {
  Name.of(word) else fail Mistyped { hint: "A name is 1 to 12 letters or digits." }
}

fn parse_spot(word: Str) -> Spot {
  grid.parse(word) else fail Mistyped { hint: "A spot is a column and a row, from a1 to s19." }
}

fn parse_inlet(word: Str) -> Inlet {
  if word.to_int() is some(number) and Inlet.of(number) is some(inlet) { return inlet }
  fail Mistyped { hint: "An inlet is a number from 1 to 8." }
}

expect parse("grow C1") == :play(:grow(2))
expect parse("baffle c1") == :play(:baffle(2, 2))
expect parse("baffle c1 a1") == :play(:baffle(2, 0))
expect parse("inlet 8") == :play(:inlet(8))
expect parse(each("inlet 0", "inlet 9", "inlet x", "grow t1", "grow a1 a2")) fails Mistyped { .. }
expect parse("  JOIN Lab   ann2 ") == :join("lab", "ann2")
expect parse("join lab abcdefghijklm") fails Mistyped { .. }
expect parse("join lab \u{1b}[2J") fails Mistyped { .. }
expect parse("join lab") fails Mistyped { .. }
