// Handles one connection: it runs each line as a command, and sends whatever is in its outbox.
import net
import shared_state
import tasks
import server/listener
import ./dish
import ./game
import ./lobby { ClientId, Shared }
import ./protocol { Command }
import ./strategy { Advice, Position }
import ./thinking
import ./timekeeper

const max_line_size = 256
const idle_timeout = 1h

const welcome = "Welcome to Copper in a Dish. Type help, or to play: join ROOM NAME\n"

pub const options: listener.Options = listener.Options {
  shutdown_timeout: 4s,
  idle_timeout,
  memory_per_connection: 256 << 10,
  limits: tasks.Limits { cpu: :per_slice(10s), memory: 4 << 20 },
}

// However a connection ends, its Session is dropped, and that gives up its place.
unique type Session { id: ClientId } cleanup disconnect(id)

fn disconnect(id: ClientId) {
  // A shutdown closes connections one at a time, which mustn't hand a game to whoever is last.
  if listener.is_draining() { return }
  timekeeper.catch_up(id)
  shared_state.change(Shared, (state, tx) => state.disconnect(edit tx, id))
}

pub fn handle_connection(edit connection: listener.Connection) {
  // **It waits for input only in the way that news can interrupt.**
  claim never uses network except [
    listener.Connection.read_line_or,
    listener.Connection.send,
    listener.Connection.flush,
  ]

  session = Session { id: shared_state.change(Shared, (state, _) => state.connect()) }
  id = session.id
  connection.send(welcome)
  var is_overlong = false  // The start of the line that's arriving has been thrown away.

  // The listener counts silence from the last input, so it's extended by the time from there to the
  // end of the client's latest game.
  var heard_at = Clock.monotonic(), excused = 0s
  loop {
    outbox = shared_state.change(Shared, (state, _) => state.take_outbox(id))
    connection.send(outbox.text)
    if outbox.is_last { return }

    // Nobody should lose a game by waiting for a slow opponent. TCP keepalive drops a dead client.
    is_playing = shared_state.read(Shared, state => state.is_playing(id))
    connection.idle_timeout = if is_playing { forever } else { idle_timeout + excused }
    connection.mark_idle()
    line = connection.read_line_or(
      max_line_size,
      lobby.output_added.derive(id),
      () => shared_state.read(Shared, state => state.has_output(id)),
    ) catch :too_long {
      // A slip of the keyboard shouldn't cost a player the game, so the connection stays open.
      connection.skip(connection.buffered().find_or_end('\n'))
      is_overlong = true
      continue
    }

    if is_playing { excused = Clock.monotonic() - heard_at }
    typed = line else continue
    heard_at = Clock.monotonic()
    excused = 0s
    if is_overlong {
      refuse(id, "That line is too long.")
      is_overlong = false
    } else if not typed.trim().is_empty() {
      run_line(edit connection, id, typed)
    }
  }
}

fn run_line(edit connection: listener.Connection, id: ClientId, line: [u8]) {
  command = protocol.parse(line) catch mistyped { return refuse(id, mistyped.hint) }
  var advice: Advice? = none
  while try_command(id, command, advice) is some(position) {
    // In a burst of hints, the connection would otherwise hold its news back for seconds.
    connection.flush()

    // This task was canceled.
    advice = thinking.in_turn(() => strategy.advise(position)) else return
  }
}

// Runs the command or refuses it, unless it first needs advice on the position that's returned.
fn try_command(id: ClientId, command: Command, advice: Advice?) -> Position? {
  timekeeper.catch_up(id)
  shared_state.change(
    Shared,
    (state, tx) => state.run(edit tx, id, command, advice),
  ) catch failure {
    refuse(id, match failure {
      lobby.NeedsAdvice(need) => return need.position
      lobby.Refusal(reason) => reason.message
      game.Refusal(reason) => reason.message
      dish.Refusal(reason) => reason.message
    })
  }

  none
}

// This goes through the outbox, so that it stays in order with the news of other players.
fn refuse(id: ClientId, reason: Str) {
  shared_state.change(Shared, (state, tx) => state.tell(edit tx, id, "Refused: {reason}\n"))
}

// The listener calls this whenever a connection ends, unless handle_connection returned normally.
pub fn send_goodbye(socket: net.Conn, reason: listener.EndReason) {
  match reason {
    :full => _ = Net.write(socket, "The server is full. Try again later.\n")
    :draining => _ = Net.write(socket, "The server is shutting down. Goodbye.\n")
    :idle => _ = Net.write(socket, "You've been silent for an hour. Goodbye.\n")
    :too_long | :stopped(_) | :closed | :aborted => {}
  }
}
