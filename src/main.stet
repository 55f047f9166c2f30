// copper --listen HOST:PORT [--turn-seconds N]
//
// Serves Copper in a Dish to players who connect with a line-by-line client.
import cli
import net
import tasks
import server/listener
import ./bots
import ./lobby { Shared }
import ./narration
import ./talk
import ./thinking { Thinkers }
import ./timekeeper

type TurnSeconds = Int where 1 <= it <= 3600

data Options is cli.Cli {
  listen: net.Address,              // where players connect
  turn_seconds: TurnSeconds = 120,  // how long a turn can last
}

// A turn is told only by the function that's proved to tell the one that it ran.
claim never uses narration.turn except [lobby.Lobby.run_turn]

// The exit code is 2 for a bad option, and 1 for any other failure.
fn main() {
  Options { listen: address, turn_seconds } = cli.read<Options>("copper")
  with Shared = lobby.new(1s * turn_seconds), Thinkers = thinking.new() {
    has_listened = listener.serve(
      address.host,
      address.port,
      talk.options,
      port => Console.line("listening on {address.line_with_port(port)}"),
      connection => talk.handle_connection(edit connection),
      talk.send_goodbye,
      background: () => { _ = tasks.all(timekeeper.run, bots.run) },
    )
    if not has_listened { tasks.quit(1) }
  }
}
