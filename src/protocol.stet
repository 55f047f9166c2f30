// Reads the lines that players type.
import ./dish { Inlet }
import ./game { Level, Move }
import ./grid { Spot }
import ./narration
import ./particles { Entry }

// The name of a player or a room. Others see it, so it can't hold anything that a terminal obeys.
pub type Name = Text
  where 1 <= it.size <= 12 and it.bytes.all(byte => byte is 'a'..='z' | '0'..='9')

pub type Command =
  | help
  | rooms
  | join(room: Name, player: Name)
  | bot(Level)
  | dismiss(name: Text)
  | start
  | look(Entry)
  | hint
  | play(Move)
  | leave
  | quit

pub fn help(turn_time: Duration) -> Text {
  time = narration.seconds(turn_time.seconds())
  """
    Grow the largest crystal in 24 turns. After each move, 3 particles enter at the
    rim and wander until they touch the side of a crystal, which then gains a cell.
    Long branches starve short ones. The map shows each crystal's chance and tips.

      rooms            list the rooms that are waiting for players
      join ROOM NAME   enter a room, or open a new one
      bot easy         add a computer player to your room; bot hard is stronger
      dismiss NAME     remove a computer player
      start            begin a game for the 2 to 4 players in your room
      look             show the map again; look 3 has the chances from inlet 3 alone
      leave            give up your place and any game; quit disconnects you too
    On your turn, make one move:
      grow f10         add a cell beside your crystal, in column f and row 10
      baffle c4 c6     set 1 to 3 spots of glass, in a row or a column
      inlet 3          send this turn's particles in at inlet 3, and not at random

    Covering an inlet closes it. Glass may never cut one off from every crystal.
    Type hint for the 3 moves worth most. A move's worth is your chance of catching
    the next particle after it, times the fewest particles that its release can have
    (3, unless 1 or 2 could cover all the inlets it uses), plus 1 for a grow.
    A turn has {time} on its clock. Run out of time, and the particles enter
    without your move. Do that on two of your turns in a row, and you leave.
    A leaver's crystal turns to glass unless an inlet needs it.

    """
}

// Why a line isn't a command. The hint never quotes the line.
pub data Mistyped { hint: Text }

// Case and extra spaces don't matter.
pub fn parse(line: [u8]) -> Command fails Mistyped {
  text = line.utf8_lossy().lower_ascii()
  match text.words().list() {
    ["help"] => :help
    ["rooms"] => :rooms
    ["join", room, player] => :join(parse_name(room), parse_name(player))
    ["bot", word] if Level.from_name(word) is some(level) => :bot(level)
    ["bot", ..] => fail Mistyped { hint: "A computer player is easy or hard." }
    ["dismiss", name] => :dismiss(name)
    ["start"] => :start
    ["look"] => :look(:any_inlet)
    ["look", number] => :look(:only(parse_inlet(number)))
    ["hint"] => :hint
    ["grow", spot] => :play(:grow(parse_spot(spot)))
    ["baffle", spot] => :play(:baffle(parse_spot(spot), parse_spot(spot)))
    ["baffle", from, to] => :play(:baffle(parse_spot(from), parse_spot(to)))
    ["inlet", number] => :play(:inlet(parse_inlet(number)))
    ["leave"] => :leave
    ["quit"] => :quit
    else => fail Mistyped { hint: "That isn't a command. Type help for the list." }
  }
}

fn parse_name(word: Str) -> Name {
  Name.of(word) else fail Mistyped { hint: "A name is 1 to 12 letters or digits." }
}

fn parse_spot(word: Str) -> Spot {
  grid.parse(word) else fail Mistyped { hint: "A spot is a column and a row, from a1 to s19." }
}

fn parse_inlet(word: Str) -> Inlet {
  if word.to_int() is some(number) and Inlet.of(number) is some(inlet) { return inlet }
  fail Mistyped { hint: "An inlet is a number from 1 to 8." }
}

expect parse("grow C1") == :play(:grow(2))
expect parse("baffle c1") == :play(:baffle(2, 2))
expect parse("baffle c1 a1") == :play(:baffle(2, 0))
expect parse("inlet 8") == :play(:inlet(8))
expect parse(each("inlet 0", "inlet 9", "inlet x", "grow t1", "grow a1 a2")) fails Mistyped { .. }
expect parse("  JOIN Lab   ann2 ") == :join("lab", "ann2")
expect parse("join lab abcdefghijklm") fails Mistyped { .. }
expect parse("join lab \u{1b}[2J") fails Mistyped { .. }
expect parse("join lab") fails Mistyped { .. }

test "any move reads back, in either case" (move: Move) {
  line = match move {
    :grow(spot) => "grow {grid.name(spot)}"
    :baffle(from, to) => "baffle {grid.name(from)} {grid.name(to)}"
    :inlet(inlet) => "inlet {inlet}"
  }

  expect parse(each(line, line.upper_ascii())) == :play(move)
}

test "no line panics, or gets a hint that a terminal would obey" (rest: List<u8>) {
  start =
    each("", "join ", "join lab ", "look ", "grow ", "baffle c4 ", "inlet ", "bot ", "dismiss ")
  hint = {
    _ = parse(concat([start, rest]))
    ""
  } catch mistyped {
    mistyped.hint
  }

  expect hint.bytes.all(byte => byte is ' '..='~')
}
