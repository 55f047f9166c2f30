// Puts a game's events into words.
import ./dish { Seat }
import ./forecast { forecast }
import ./game { Game, Glassing, Move, Report, turn_count }
import ./grid
import ./particles { Entry }
import ./picture
import ./strategy { Advice }

// The move if there was one, the forecast that was made for its release, where each particle ended,
// and what then became of leavers' crystals.
pub fn turn(game: Game, seat: Seat, move: Move?, report: Report) -> Text {
  claim before picture.draw(board, _, prospects) {
    identical(board, report.dish) and identical(prospects, report.prospects)
  }

  action = if move is some(made) { describe_move(made) } else { "runs out of time" }
  var text = "\n{game.players[seat].name} {action}.\n"
  glass_news = leavers_crystals(game, report.glassing)
  if report.catches.is_empty() { return text + "That covers the last inlet.\n" + glass_news }

  text.add("Before the release, the chances from {describe_entry(report.entry)} are:\n")
  text.add(picture.draw(report.dish, game.players, report.prospects))
  for caught in report.catches {
    owner = game.players[caught.owner].name
    text.add("A particle from inlet {caught.inlet} sticks to {owner} at {grid.name(caught.spot)}")
    text.add(
      if caught.spot == dish.spot_of(caught.inlet) { ", and covers the inlet.\n" } else { ".\n" }
    )
  }

  text + glass_news
}

pub fn leavers_crystals(game: Game, glassing: Glassing) -> Text {
  var text = ""
  for seat in glassing.turned {
    text.add("{game.players[seat].name}'s crystal turns to glass.\n")
  }

  for seat in glassing.stayed {
    text.add("{game.players[seat].name}'s crystal stays, since an open inlet leads to no other.\n")
  }

  text
}

fn describe_move(move: Move) -> Text {
  match move {
    :grow(spot) => "adds a cell at {grid.name(spot)}"
    :baffle(from, to) if from == to => "sets a baffle at {grid.name(from)}"
    :baffle(from, to) => "sets a baffle from {grid.name(from)} to {grid.name(to)}"
    :inlet(inlet) => "chooses inlet {inlet}"
  }
}

fn describe_entry(entry: Entry) -> Text {
  match entry {
    :any_inlet => "any open inlet"
    :only(inlet) => "inlet {inlet}"
  }
}

// The dish as it stands, for players to plan by.
pub fn current_map(game: Game, entry: Entry) -> Text {
  claim before picture.draw(board, _, prospects) {
    identical(board, game.dish) and identical(prospects, forecast(game.dish, entry))
  }

  heading = if game.ending() is not none {
    "The final dish:"
  } else {
    "Turn {game.turn + 1} of {turn_count}. The chances from {describe_entry(entry)} are:"
  }

  "\n{heading}\n{picture.draw(game.dish, game.players, forecast(game.dish, entry))}"
}

pub fn hint(advice: Advice) -> Text {
  var text = ""
  for rating in advice.best {
    chance = picture.describe_odds(rating.odds)
    text.add("{line_for(rating.move)}: {chance}, worth {rating.worth().to_fixed(2)}\n")
  }

  text
}

// What a player types to make this move.
fn line_for(move: Move) -> Text {
  match move {
    :grow(spot) => "grow {grid.name(spot)}"
    :baffle(from, to) => "baffle {grid.name(from)} {grid.name(to)}"
    :inlet(inlet) => "inlet {inlet}"
  }
}

// What this player is waiting for, or how the game came out.
pub fn prompt(game: Game, reader: Seat, now: MonotonicTime) -> Text {
  seat = game.to_move() else return result(game)
  name = game.players[seat].name
  if seat != reader { return "Waiting for {name}.\n" }
  "Your turn, {name} ({picture.letter(seat)}): grow SPOT, baffle SPOT SPOT or inlet NUMBER.\n"
    + "You have {seconds(game.seconds_left(now))}.\n"
}

// `with_noun` would put a comma in 3600.
pub fn seconds(count: Int) -> Text {
  if count == 1 { "1 second" } else { "{count} seconds" }
}

fn result(game: Game) -> Text {
  reason = match game.ending() else panic("the game is over") {
    :out_of_turns => "that was the last turn"
    :inlets_covered => "every inlet is covered"
    :others_left => "everyone else has left"
  }

  leaders = game.leaders()
  names = leaders.map(seat => game.players[seat].name).join(" and ")
  size = game.dish.size_of(leaders[0]).with_noun("cell", "cells")
  outcome = if leaders.size == 1 { "wins with {size}" } else { "share the win, with {size} each" }
  "Game over: {reason}.\n{names} {outcome}. Type start to play again.\n"
}
