// Gives the lobby the time, and ends the turns that have run out of it.
import shared_state
import tasks
import server/listener
import ./lobby { ClientId, Shared }

const tick = 100ms

// Ends turns without waiting for anyone to type. It has a task of its own, since a connection's can
// be stuck in a write to a client that has stopped reading.
pub fn run() {
  while tasks.may_wait() {
    // A panic here would otherwise end every game. The turn is tried again at the next tick.
    tasks.isolated(keep_ticking) catch stop { Log.line("the clocks were interrupted: {stop}") }
  }
}

fn keep_ticking() {
  while tasks.sleep(tick) is :woke {
    update_time()
    for room in shared_state.read(Shared, state => state.overdue_rooms()) {
      update_time()  // The next turn isn't charged for the rooms that came before.
      shared_state.change(Shared, (state, tx) => state.end_overdue_turn(edit tx, room))
    }
  }
}

// Call this before a client acts, with no wait in between, so that it can't slip in ahead of a
// tick. It's a change of its own, because a command that's refused undoes all of the one that it's
// in.
pub fn catch_up(id: ClientId) {
  update_time()
  shared_state.change(Shared, (state, tx) => state.catch_up(edit tx, id))
}

// Time stands still in a shutdown, so that the clock can't hand anyone a game that's being
// abandoned.
pub fn update_time() {
  if listener.is_draining() { return }
  shared_state.change(Shared, (state, _) => state.set_time(Clock.monotonic()))
}
