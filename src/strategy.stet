// What a move is worth, and which one a computer player makes. Nothing here sees more of a game
// than its dish.
import random { Rng }
import ./dish { Dish, Seat }
import ./forecast { Odds, odds_of }
import ./game { Level, Move, Preview, is_legal }
import ./grid { spot_count }
import ./particles

const moves_advised = 3
const tie_margin = 1e-6

// A dish, and who is to move in it.
pub data Position { dish: Dish, seat: Seat }

// A move, the odds that it gives the mover of catching the next particle, and the fewest particles
// that its release can have.
pub data Rating { move: Move, odds: Odds?, fewest_particles: Int }

// The moves that are worth most in a position, best first.
pub type Advice { pub readonly position: Position, pub readonly best: List<Rating> }
  // **An advised move is legal, and has the odds and the fewest particles that its turn would.**
  claim every rating in @best { is_rated_truly(@position, rating) }

spec fn is_rated_truly(position: Position, rating: Rating) -> Bool {
  if not is_candidate(position, rating.move) { return false }
  preview = game.preview(position.dish, position.seat, rating.move)
  identical(rating.odds, odds_of(preview.prospects, position.seat))
    and rating.fewest_particles == preview.fewest_particles
}

spec fn is_candidate(position: Position, move: Move) -> Bool {
  move is not :baffle(_, _) and is_legal(position.dish, position.seat, move)
}

// ## The moves to choose from

// From the top, and then from the left.
fn growing_moves(position: Position) -> List<Move> {
  claim every move in result { is_candidate(position, move) }

  var moves = List<Move>()
  for spot in 0..spot_count {
    if position.dish.cells[spot] is :empty
        and position.dish.cell_beside(position.seat, spot) is not none {
      moves.push(:grow(spot))
    }
  }

  moves
}

// From the lowest inlet.
fn inlet_moves(position: Position) -> List<Move> {
  claim every move in result { is_candidate(position, move) }

  particles.open_inlets(position.dish, :any_inlet).map(inlet => Move.inlet(inlet))
}

// ## The best of them

// About how many cells the turn would gain.
pub fn Rating.worth(self) -> F64 {
  F64(@fewest_particles) * (@odds?.chance else 0.0) + if @move is :grow(_) { 1.0 } else { 0.0 }
}

fn rate(position: Position, move: Move) -> Rating {
  proved require is_candidate(position, move)
  claim is_rated_truly(position, result)

  Preview { prospects, fewest_particles } = game.preview(position.dish, position.seat, move)
  Rating { move, odds: odds_of(prospects, position.seat), fewest_particles }
}

// This makes a forecast for every move, which takes milliseconds. So the server calls it on a
// helper thread, and never in a change to the lobby.
pub fn advise(position: Position) -> Advice {
  claim identical(result.position, position)

  ratings = (growing_moves(position) + inlet_moves(position)).map(move => rate(position, move))
  Advice { position, best: pick_best(ratings) }
}

// Of those that tie for a place, the earliest gets it. A sort wouldn't do, since two moves can each
// tie with a third and not with each other.
fn pick_best(take rest: List<Rating>) -> List<Rating> {
  claim every picked in result {
    any rating in old rest { identical(picked, rating) }
  }

  var best = List<Rating>()
  while best.size < moves_advised and rest.max_by(rating => rating.worth())?.worth() is some(most) {
    at = rest.find_where(rating => most - rating.worth() <= tie_margin)
      else panic("the best move ties with itself")
    best.push(rest.remove(at))
  }

  best
}

// ## Computer players

// There's always a move to make, since a game ends when its last inlet is covered.
pub fn choose(level: Level, position: Position, edit rng: Rng) -> Move {
  // **A computer player's move is legal, and is never a baffle.**
  claim is_candidate(position, result)

  match level {
    :easy => rng.choice(growing_moves(position))
      else rng.choice(inlet_moves(position))
      else panic("an inlet is open")
    :hard => advise(position).best[0].move
  }
}
