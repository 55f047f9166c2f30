// Draws the dish as text, with each crystal's chance beside it. It fits an 80-column terminal.
import ./dish { Dish, Seat, inlet_count, spot_of }
import ./forecast { Odds, Prospect, Tip, odds_of }
import ./game { Player }
import ./grid { Spot }

const tips_shown = 3  // for each crystal

const legend: List<Text> = ["A*  one of a's hungriest tips", "1-8 open inlet    # glass"]

pub fn letter(seat: Seat) -> Char { Char(u8('a' + seat)) }

pub fn draw(board: Dish, players: [Player], prospects: [Prospect?]) -> Text {
  hungriest = prospects.flat_map(prospect => hungriest_tips(prospect).map(tip => tip.spot))
  var panel = List<Text>()
  for seat, player in players {
    panel.append(describe_crystal(board, seat, player, prospects))
  }

  panel.extend(legend)

  letters = List.filled_by(grid.side, column => "{grid.column_letter(column)}")
  var text = "   {letters.join(" ")}\n"
  for row in 0..grid.side {
    var line = "{row + 1}".pad_start(2) + " "
    for column in 0..grid.side {
      spot = grid.at(column, row)
      line.add(symbol(board, spot, hungriest.has(spot)))
    }

    if panel.get(row) is some(remark) { line.add("  {remark}") }
    text.add("{line.trim_end()}\n")
  }

  text
}

fn hungriest_tips(prospect: Prospect?) -> List<Tip> {
  if prospect is some(known) { copy known.tips.first_items(tips_shown) } else { [] }
}

// Each spot takes two characters, which makes the dish look round.
fn symbol(board: Dish, spot: Spot, is_hungry: Bool) -> Text {
  match board.cells[spot] {
    :outside => "  "
    :glass => "# "
    :crystal(owner) if is_hungry => "{letter(owner).upper_ascii()}*"
    :crystal(owner) => "{letter(owner)} "
    :empty => {
      for inlet in 1..=inlet_count {
        if spot_of(inlet) == spot { return "{inlet} " }
      }

      ". "
    }
  }
}

fn describe_crystal(board: Dish, seat: Seat, player: Player, prospects: [Prospect?]) -> List<Text> {
  size = board.size_of(seat).with_noun("cell", "cells")
  heading = "{letter(seat)}: {player.name}{if player.has_left { " (left)" } else { "" }}, {size}"
  odds = odds_of(prospects, seat)
  chance = "   {describe_odds(odds)}"
  known = prospects[seat] else return [heading, chance, "", ""]

  has_rival = odds?.is_contested == true or known.tips.size > 1
  tips = hungriest_tips(prospects[seat])
    .map(tip => "{grid.name(tip.spot)} {percent(tip.chance, has_rival)}")
  [heading, chance, "   tips {tips.join(", ")}", ""]
}

pub fn describe_odds(odds: Odds?) -> Text {
  known = odds else return "no chance"
  "{percent(known.chance, known.is_contested)} chance"
}

// A small chance isn't rounded to nothing, nor a large one to a certainty. The number can't say
// whether a catch is certain, since a rival's chance may be less than its rounding error.
fn percent(chance: F64, has_rival: Bool) -> Text {
  if not has_rival { return "100%" }
  if chance < 0.01 { return "<1%" }
  if chance > 0.99 { return ">99%" }
  "{(chance * 100.0).to_fixed(0)}%"
}
