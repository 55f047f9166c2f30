// Reads the lines that players type.

// The name of a player or a room. Others see it, so it can't hold anything that a terminal obeys.
pub type Name = Text
  where 1 <= it.size <= 12 and it.bytes.all(byte => byte is 'a'..='z' | '0'..='9')

pub type Command = join(room: Name, player: Name)

// Why a line isn't a command. The hint never quotes the line.
pub data Mistyped { hint: Text }

// Case and extra spaces don't matter.
pub fn parse(line: [u8]) -> Command fails Mistyped {
  text = line.utf8_lossy().lower_ascii()
  match text.words().list() {
    ["join", room, player] => :join(parse_name(room), parse_name(player))
    else => fail Mistyped { hint: "That isn't a command." }
  }
}

fn parse_name(word: Str) -> Name {
  Name.of(word) else fail Mistyped { hint: "A name is 1 to 12 letters or digits." }
}

expect parse("  JOIN Lab   ann2 ") == :join("lab", "ann2")
expect parse("join lab abcdefghijklm") fails Mistyped { .. }
expect parse("join lab \u{1b}[2J") fails Mistyped { .. }
expect parse("join lab") fails Mistyped { .. }
