// One game: whose turn it is, what a turn does, and who wins.
import random { Rng }
import ./dish { Cell, Dish, Inlet, Seat, cuts_off_no_inlet, glassed, max_players, spot_of }
import ./forecast { Prospect, forecast }
import ./grid { Spot, side, spot_count }
import ./particles { Catch, Entry, can_reach, is_release, with_catches }

pub const turn_count = 24  // Two, three or four players all get an equal share of these.
pub const max_baffle_length = 3

pub type Move = grow(Spot) | baffle(from: Spot, to: Spot) | inlet(Inlet)

// How well a computer player plays.
pub type Level = easy | hard

pub data Player {
  name: Text,
  level: Level? = none,  // A person has none.
  has_left: Bool = false,
  missed_last_turn: Bool = false,  // They ran out of time on their own latest turn.
}

pub type Game {
  pub readonly dish: Dish,
  pub readonly players: List<Player>,    // by seat
  pub readonly turn: Size = 0,           // how many have been played, missed or skipped
  pub readonly turn_time: Duration,      // how long each can last
  pub readonly deadline: MonotonicTime,  // when this one runs out of time
} where 2 <= players.size <= max_players and players.size == dish.seeds.size

// What happened in a turn. `dish` and `prospects` are from after the move and before the release.
pub data Report {
  dish: Dish,
  entry: Entry,
  prospects: List<Prospect?>,
  catches: List<Catch>,
  glassing: Glassing = Glassing {},  // after the release
}

// What became of leavers' crystals when a turn ended. Each list is in the order of play.
pub data Glassing {
  turned: List<Seat> = [],  // to glass
  stayed: List<Seat> = [],  // since an open inlet leads to no other crystal
}

// What's known of a move's release before the move is made.
pub data Preview { prospects: List<Prospect?>, fewest_particles: Int }

pub type Ending = out_of_turns | inlets_covered | others_left

pub table Refusal | message: Str {
  not_your_turn   | "It isn't your turn."
  bad_baffle      | "A baffle is 1 to 3 spots in one row or column."
  inlet_covered   | "A crystal has covered that inlet."
}

pub fn Game.new(players: [Player], turn_time: Duration, now: MonotonicTime) -> Game {
  require 2 <= players.size <= max_players
  proved require every player in players { not player.has_left and not player.missed_last_turn }
  claim result.turn == 0 and result.players == players
  claim result.turn_time == turn_time and result.deadline == now + turn_time

  Game { dish: Dish.new(players.size), players, turn_time, deadline: now + turn_time }
}

// ## The rules of a move

// A baffle's ends are in one row or one column, and it has three spots at most.
pub spec fn is_short_and_straight(from: Spot, to: Spot) -> Bool {
  across = (from % side - to % side).abs()
  down = (from / side - to / side).abs()
  (across == 0 and down < 3) or (down == 0 and across < 3)
}

// The spot is one of these ends, or lies between them.
pub spec fn is_between(spot: Int, from: Spot, to: Spot) -> Bool {
  opaque
  min(from % side, to % side) <= spot % side <= max(from % side, to % side)
    and min(from / side, to / side) <= spot / side <= max(from / side, to / side)
}

// The dish's cells once this player has made this move, and before any particle enters.
pub spec fn cells_after(board: Dish, seat: Seat, move: Move) -> [Cell] {
  match move {
    :grow(spot) => board.cells.with_item_at(spot, Cell.crystal(seat))
    :baffle(from, to) => range_list(0, spot_count)
      .map(spot => if is_between(spot, from, to) { Cell.glass } else { board.cells[spot] })
    :inlet(_) => board.cells
  }
}

pub spec fn is_legal(board: Dish, seat: Seat, move: Move) -> Bool {
  match move {
    :grow(spot) => board.cells[spot] is :empty and board.borders(seat, spot)
    :baffle(from, to) => is_short_and_straight(from, to)
      and every spot: Spot {
        if is_between(spot, from, to) { board.cells[spot] is :empty }
      }
      and cuts_off_no_inlet(board.cells, cells_after(board, seat, move))
    :inlet(inlet) => board.cells[spot_of(inlet)] is :empty
  }
}

pub spec fn entry_after(move: Move) -> Entry {
  if move is :inlet(inlet) { :only(inlet) } else { :any_inlet }
}

// ## The rules of a release

// What every turn with a release promises, whether it was played or missed. `earlier` is the dish
// as the turn began.
pub spec fn Game.has_released(self, earlier: Dish, report: Report) -> Bool {
  // **The report has the forecast for the very dish and inlets that the particles then met.**
  identical(report.prospects, forecast(report.dish, report.entry))
    and is_release(report.dish, report.entry, report.catches)
    // **A crystal is shown with no chance just if the particles can't reach it,** and then it
    // doesn't grow.
    and report.prospects.size == @players.size
    and every seat in 0..report.prospects.size {
      (report.prospects[seat] is none) == not can_reach(report.dish, report.entry, seat)
    }
    and every seat in 0..report.prospects.size {
      if report.prospects[seat] is none { @has_gained_nothing(seat, report) }
    }
    // **Nothing sticks to a crystal that has turned to glass.**
    and @has_revived_none(earlier, report)
    // **After the release, leavers' crystals turn to glass,** and nothing else changes.
    and @has_glassed(with_catches(report.dish.cells, report.catches), report.glassing)
    // **Nobody who stays ever loses a cell.**
    and @keeps_all_but_leavers(earlier)
}

// The dish has these cells, except that the crystals that `turned` are glass. Each of those was a
// leaver's. Those that `stayed` are just the other leavers', and an open inlet needs each of them.
pub spec fn Game.has_glassed(self, cells: [Cell], glassing: Glassing) -> Bool {
  @dish.cells == glassed(cells, glassing.turned)
    and every seat in glassing.turned {
      seat < @players.size and @players[seat].has_left and cells.has(:crystal(seat))
    }
    and every seat in 0..@players.size {
      if @players[seat].has_left and @dish.has_crystal(seat) { @dish.needs(seat) }
    }
    and every seat: Seat {
      glassing.stayed.has(seat)
        == (seat < @players.size and @players[seat].has_left and @dish.has_crystal(seat))
    }
}

// No glass is gone, and no cell is, unless it was a leaver's and has turned to glass.
pub spec fn Game.keeps_all_but_leavers(self, earlier: Dish) -> Bool {
  @dish.seeds == earlier.seeds and every spot: Spot {
    earlier.cells[spot] is :empty
      or @dish.cells[spot] == earlier.cells[spot]
      or (earlier.cells[spot] is :crystal(owner)
        and @players.get(owner)?.has_left == true
        and @dish.cells[spot] is :glass)
  }
}

// This crystal caught nothing in the turn's release, and kept its size unless it turned to glass.
pub spec fn Game.has_gained_nothing(self, seat: Seat, report: Report) -> Bool {
  every caught in report.catches { caught.owner != seat }
    and (report.glassing.turned.has(seat) or @dish.size_of(seat) == report.dish.size_of(seat))
}

// Whoever had no crystal before this turn had no chance in it, caught nothing and still has none.
pub spec fn Game.has_revived_none(self, earlier: Dish, report: Report) -> Bool {
  every seat in 0..@players.size {
    if not earlier.has_crystal(seat) {
      seat < report.prospects.size
        and report.prospects[seat] is none
        and every caught in report.catches { caught.owner != seat }
        and not @dish.has_crystal(seat)
    }
  }
}

// ## Turns

pub spec fn Game.is_over(self) -> Bool {
  @turn >= 24
    or every inlet: Inlet { @dish.cells[spot_of(inlet)] is not :empty }
    or @players.count(player => not player.has_left) < 2
}

// Play has passed over every turn from this one on whose player has left, and over no other.
pub spec fn Game.has_skipped_from(self, first: Int) -> Bool {
  @turn >= first
    and every skipped in first..@turn { @players[skipped % @players.size].has_left }
    and (@is_over() or not @players[@turn % @players.size].has_left)
}

// The turn that's under way has all of its time, counted from this moment.
pub spec fn Game.has_begun_turn(self, before: Game, now: MonotonicTime) -> Bool {
  @turn_time == before.turn_time and @deadline == now + @turn_time
}

pub fn Game.ending(self) -> Ending? {
  claim (result is not none) == @is_over()

  if @turn >= turn_count { return :out_of_turns }
  if particles.open_inlets(@dish, :any_inlet).is_empty() { return :inlets_covered }
  if @players.count(player => not player.has_left) < 2 { return :others_left }
  none
}

// Whose turn it is, or none if the game is over.
pub fn Game.to_move(self) -> Seat? {
  claim if result is some(seat) {
    not @is_over() and seat == @turn % @players.size
  } else {
    @is_over()
  }

  if @ending() is none { @turn % @players.size } else { none }
}

// None if the turn is a person's.
pub fn Game.level_to_move(self) -> Level? { @players[@turn % @players.size].level }

// A computer player has no clock.
pub fn Game.is_overdue(self, now: MonotonicTime) -> Bool {
  now >= @deadline and @level_to_move() is none
}

// Rounded up, so that a player who can still move is never told 0.
pub fn Game.seconds_left(self, now: MonotonicTime) -> Int {
  claim (result - 1) * 1_000_000 < (@deadline - now).micros() <= result * 1_000_000

  (@deadline - now).micros().ceil_div(1_000_000)
}

pub fn Game.check_turn(self, seat: Seat, now: MonotonicTime) {
  if @to_move() != seat or @is_overdue(now) { fail Refusal.not_your_turn }
}

// Makes a move, and then releases the particles.
pub fn Game.play(edit self, seat: Seat, move: Move, now: MonotonicTime, edit rng: Rng) -> Report {
  // **A move is accepted exactly when it's legal, in turn and in time,** and a refused one changes
  // nothing. A computer player is always in time.
  spec is_in_time = now < old @deadline or (old @players).get(seat)?.level is not none
  claim succeeds
    == ((old self).to_move() == seat and is_in_time and is_legal(old @dish, seat, move))
  claim if fails { identical(self, old self) }

  // **The next player who's still there has a whole turn.**
  claim if succeeds {
    @has_skipped_from(old @turn + 1) and @has_begun_turn(old self, now)
  }

  claim if succeeds {
    @players == (old @players).with_item_at(seat, Player {
      ..(old @players)[seat],
      missed_last_turn: false,
    })
  }

  // **A move does just what was asked,** and the particles enter the dish as it left it.
  claim if succeeds {
    result.dish.cells == cells_after(old @dish, seat, move) and result.entry == entry_after(move)
  }

  claim before particles.release(board, entry, _) {
    board.cells == cells_after(old @dish, seat, move) and entry == entry_after(move)
  }

  // **The release keeps every rule of a release.**
  claim if succeeds { @has_released(old @dish, result) }

  // **A preview of the move had the report's very forecast,** and each particle that it counted
  // does enter.
  claim if succeeds {
    identical(result.prospects, preview(old @dish, seat, move).prospects)
  }

  claim if succeeds {
    result.catches.size >= preview(old @dish, seat, move).fewest_particles
  }

  @check_turn(seat, now)
  var next = copy @dish
  entry = make_move(edit next, seat, move)
  @players[seat].missed_last_turn = false
  @finish_turn(next, entry, now, edit rng)
}

// Ends a turn whose time has run out. It has its release, but no move.
pub fn Game.miss_turn(edit self, seat: Seat, now: MonotonicTime, edit rng: Rng) -> Report {
  // **Nobody loses a turn before their time is up,** or misses two in a row and stays.
  proved require @to_move() == seat and now >= @deadline and not @players[seat].missed_last_turn

  // **A computer player never runs out of time.**
  proved require @players[seat].level is none

  // **The next player who's still there has a whole turn,** and this one stays.
  claim @has_skipped_from(old @turn + 1) and @has_begun_turn(old self, now)
  claim @players
    == (old @players).with_item_at(seat, Player { ..(old @players)[seat], missed_last_turn: true })

  // **The particles enter the dish as it stood,** at any open inlet.
  claim identical(result.dish, old @dish) and result.entry == :any_inlet
  claim before particles.release(board, entry, _) {
    identical(board, old @dish) and entry == :any_inlet
  }

  // **The release keeps every rule of a release.**
  claim @has_released(old @dish, result)

  @players[seat].missed_last_turn = true
  @finish_turn(copy @dish, :any_inlet, now, edit rng)
}

// Releases the particles into the dish as the turn left it, and begins the next turn.
fn Game.finish_turn(
  edit self,
  take next: Dish,
  entry: Entry,
  now: MonotonicTime,
  edit rng: Rng,
) -> Report {
  before = copy next
  prospects = forecast(next, entry)
  catches = particles.release(edit next, entry, edit rng)

  @dish = next
  @turn += 1
  @deadline = now + @turn_time
  @skip_those_who_left()
  Report { dish: before, entry, prospects, catches, glassing: @turn_leavers_to_glass() }
}

pub fn preview(board: Dish, seat: Seat, move: Move) -> Preview {
  proved require is_legal(board, seat, move)

  var next = copy board
  entry = make_move(edit next, seat, move) catch _ { panic("only a legal move is previewed") }
  Preview {
    prospects: forecast(next, entry),
    fewest_particles: particles.fewest_in_release(next, entry),
  }
}

// Returns where this turn's particles enter.
fn make_move(edit board: Dish, seat: Seat, move: Move) -> Entry {
  claim succeeds == is_legal(old board, seat, move)
  claim if succeeds {
    board.cells == cells_after(old board, seat, move) and result == entry_after(move)
  }

  claim board.keeps_all_of(old board)
  claim every other: Seat { board.has_crystal(other) == (old board).has_crystal(other) }

  match move {
    :grow(spot) => board.grow(seat, spot)
    :baffle(from, to) => board.set_baffle(pane_between(from, to) else fail Refusal.bad_baffle)
    :inlet(inlet) => {
      check_open(board, inlet)
      return :only(inlet)
    }
  }

  :any_inlet
}

pub fn check_open(board: Dish, inlet: Inlet) {
  if not particles.lets_in(board, :any_inlet, inlet) { fail Refusal.inlet_covered }
}

// The spots of a baffle with these ends, if it's straight and short enough.
fn pane_between(from: Spot, to: Spot) -> List<Spot>? {
  claim (result is not none) == is_short_and_straight(from, to)
  claim if result is some(pane) {
    every spot: Spot { pane.has(spot) == is_between(spot, from, to) }
  }

  is_across = grid.row_of(from) == grid.row_of(to)
  if not is_across and grid.column_of(from) != grid.column_of(to) { return none }

  stride = if is_across { 1 } else { side }
  length = (to - from).abs() / stride + 1
  if length > max_baffle_length { return none }
  List.filled_by(length, i => min(from, to) + i * stride)
}

pub fn Game.leave(edit self, seat: Seat, now: MonotonicTime) -> Glassing {
  // **Leavers' crystals turn to glass if a new turn begins.** Otherwise the dish is as it was, so
  // the mover's chances and hints stay true.
  claim if (old self).to_move() == seat and not @is_over() {
    @has_glassed(old @dish.cells, result)
  } else {
    identical(@dish, old @dish) and result.turned.is_empty() and result.stayed.is_empty()
  }

  // **Nobody who stays loses a cell.**
  claim @keeps_all_but_leavers(old @dish)
  claim @players
    == (old @players).with_item_at(seat, Player { ..(old @players)[seat], has_left: true })

  // The game doesn't wait for them, and nobody else loses a turn.
  claim @has_skipped_from(old @turn)

  // **If it was their turn, the next player has a whole one. Otherwise the clock runs on.**
  claim if (old self).to_move() == seat { @has_begun_turn(old self, now) }
  claim if (old self).to_move() != seat {
    @deadline == old @deadline and @turn_time == old @turn_time
  }

  was_to_move = @to_move() == seat
  if was_to_move { @deadline = now + @turn_time }
  @players[seat].has_left = true
  @skip_those_who_left()
  if was_to_move and @ending() is none { @turn_leavers_to_glass() } else { Glassing {} }
}

// Call this only between turns. A crystal that an open inlet needs is tried again the next time.
fn Game.turn_leavers_to_glass(edit self) -> Glassing {
  claim identical(self, Game { ..old self, dish: @dish })
  claim @has_glassed(old @dish.cells, result)
  claim every seat: Seat {
    @dish.size_of(seat) == if result.turned.has(seat) { 0 } else { (old @dish).size_of(seat) }
  }

  claim every seat: Seat {
    if @dish.has_crystal(seat) { (old @dish).has_crystal(seat) }
  }

  var turned = List<Seat>(), stayed = List<Seat>()
  for seat in 0..@players.size {
    invariant every earlier in 0..seat {
      if @players[earlier].has_left and @dish.has_crystal(earlier) { @dish.needs(earlier) }
    }

    invariant every each: Seat {
      stayed.has(each) == (each < seat and @players[each].has_left and @dish.has_crystal(each))
    }

    if not @players[seat].has_left or not @dish.has_crystal(seat) { continue }
    spec before = @dish
    if @dish.turn_to_glass(seat) {
      // More glass frees no crystal that was needed, so one pass is enough.
      prove every other: Seat {
        if before.needs(other) { @dish.needs(other) }
      } by {
        dish.is_still_needed(before, @dish, seat, other)
      }

      turned.push(seat)
    } else {
      stayed.push(seat)
    }
  }

  Glassing { turned, stayed }
}

// A skipped turn has no release.
fn Game.skip_those_who_left(edit self) {
  claim identical(@dish, old @dish) and @players == old @players
  claim @deadline == old @deadline and @turn_time == old @turn_time
  claim @has_skipped_from(old @turn)

  while @to_move() is some(seat) and @players[seat].has_left { @turn += 1 }
}

// ## The result

// The players who stayed and have the largest crystal. Those who tie share the win.
pub fn Game.leaders(self) -> List<Seat> {
  claim every seat: Seat {
    result.has(seat)
      == (seat < @players.size and not @players[seat].has_left and every other, player in @players {
        player.has_left or @dish.size_of(other) <= @dish.size_of(seat)
      })
  }

  var stayed = List<Seat>()
  for seat, player in @players {
    invariant every each: Seat {
      stayed.has(each) == (each < seat and not @players[each].has_left)
    }

    if not player.has_left { stayed.push(seat) }
  }

  stayed.filter(seat => stayed.all(other => @dish.size_of(other) <= @dish.size_of(seat)))
}
