// Who Holds the Stick: a village debate game, served over TCP a line at a time.
import cli
import net
import tasks
import server/listener
import ./computer
import ./hopes { Deal }
import ./meeting { Meeting }
import ./state { Shared }
import ./session { SlowLane }
import ./timekeeper
import ./view { Game }
import ./village { TimeLimits, Village }

// Nothing looks at a villager's hopes, except to show them their own board, to plan a computer's
// turn in their seat, or to give the scores of a meeting that's over. This doesn't cover `==` on a
// whole Deal, so keep that to claims.
claim never uses Deal.hopes_of except [Village.show_board, computer.plan_turn, Game.results]

// A plan shows its seat's hopes, so it's made only for a turn that a computer is to take.
claim never uses computer.plan_turn except [Village.take_computer_turn]

// A card is taken back only by a player's own command, so never by a computer or a stand-in.
claim never uses Meeting.undo except [Village.act]

type TimeLimit = Duration where it >= 1s, "has to be at least 1s"

// Serves Who Holds the Stick, a village debate game.
data Options is cli.Cli {
  listen: net.Address,    // where players connect
  turn: TimeLimit = 2m,   // how long a player may hold the stick
  keep: TimeLimit = 5m,   // how long a meeting is kept while nobody is connected to it
  idle: TimeLimit = 30m,  // how long a seated player may be silent outside a meeting
}

// The exit code is 2 for a bad option, and 1 for any other failure.
fn main() {
  Options { listen: address, turn, keep, idle } = cli.read<Options>("stick")
  with Shared = state.new(TimeLimits { turn, keep, idle }), SlowLane = session.new_slow_lane() {
    has_listened = listener.serve(
      address.host,
      address.port,
      session.options,
      port => Console.line("listening on {address.line_with_port(port)}"),
      connection => session.handle_connection(edit connection),
      session.send_goodbye,
      background: timekeeper.run,
    )
    if not has_listened { tasks.quit(1) }
  }
}
