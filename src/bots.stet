// Makes the computer players' moves, without waiting for anyone to type.
import shared_state
import tasks
import server/listener
import ./lobby { Shared }
import ./protocol { Name }
import ./strategy
import ./thinking
import ./timekeeper

const pause = 50ms  // before each round of moves, since finding them takes a look at every room

// How many can be in line to think at one time. Each person who wants a hint has a place there too,
// so a smaller number gives the computer players a smaller share.
const max_thinking = 256

pub fn run() {
  while lobby.bot_awaited.wait_until(() => not waiting_rooms().is_empty()) {
    if tasks.sleep(pause) is not :woke or listener.is_draining() { return }
    rooms = waiting_rooms()
    tasks.each_index(rooms.size, max_tasks: max_thinking, i => {
      // A panic here would otherwise end every game. The turn is tried again in the next round.
      tasks.isolated(() => take_turn(rooms[i])) catch stop {
        Log.line("a computer player was interrupted: {stop}")
      }
    })
  }
}

fn waiting_rooms() -> List<Name> {
  shared_state.read(Shared, state => state.rooms_awaiting_bots())
}

fn take_turn(room: Name) {
  turn = shared_state.read(Shared, state => state.bot_turn(room)) else return
  dice = lobby.fresh_rng()
  move = thinking.in_turn(() => {
    var rng = copy dice
    strategy.choose(turn.level, turn.position, edit rng)
  }) else return  // This task was canceled.

  if listener.is_draining() { return }
  timekeeper.update_time()
  shared_state.change(Shared, (state, tx) => state.play_bot(edit tx, room, turn, move))
}
