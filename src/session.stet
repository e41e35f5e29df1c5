// Handles one connection: it runs each line that arrives, and sends what's in its outbox.
import net
import rate_limit { Bucket, BucketLimit }
import semaphore { Semaphore }
import shared_state
import sockets { OptionValue, SocketOption, Sockets }
import tasks
import server/listener
import ./command
import ./mail { ClientId }
import ./refusal { Refusal }
import ./state { Shared }

const max_line_size = 512

// A connection that sends more lines than this, or pieces of an overlong one, is in the slow lane.
const paste_limit = BucketLimit { n: 1, per: 1s, burst: 32 }

// The connections in the slow lane take turns, so that all together they get no more of the core
// than one other does.
pub shared port SlowLane = Semaphore

pub fn new_slow_lane() -> Semaphore { Semaphore.new(1) }

// These have the system end a connection whose peer has answered nothing for 25 s, and probe a
// quiet one, which its player doesn't see. Sending to a quiet connection starts that time again, so
// it has to be under half of the minute that's promised. Resends come ever further apart, so it has
// to be over twice the 10 s that an outage may last.
const liveness_options: List<(SocketOption, OptionValue)> = [
  (:user_timeout, :time(25s)),
  (:keepalive_idle, :time(5s)),
  (:keepalive_interval, :time(2s)),
  (:keepalive_probes, :number(10)),
]

pub const options: listener.Options = listener.Options {
  idle_timeout: 10m,  // This is long enough to read the rules before joining.
  shutdown_timeout: 4s,
  files_per_connection: 0,
  memory_per_connection: 3 * state.max_outbox_size,
  limits: tasks.Limits { cpu: :per_slice(10s), memory: 4 << 20 },
}

// However the connection ends, even in a panic, its Visit is dropped, and the village is told.
unique type Visit { client: ClientId } cleanup disconnect(client)

fn disconnect(client: ClientId) {
  shared_state.change(Shared, (all, tx) => all.disconnect(edit tx, client))
}

pub fn handle_connection(edit connection: listener.Connection) {
  // Any other way to read would hold up this client's news for as long as it waited.
  claim never uses network except [
    listener.Connection.read_line_or,
    listener.Connection.send,
    Sockets.set_option,
  ]

  watch_for_dead_network(connection.socket)
  visit = Visit { client: shared_state.change(Shared, (all, tx) => all.connect(edit tx)) }
  var is_overlong = false, pace = Bucket.full(paste_limit, Clock.monotonic())
  loop {
    outbox = shared_state.change(Shared, (all, _) => all.take_outbox(visit.client))
    connection.send(outbox.text)
    if outbox.is_last { return }

    // Once a player has a seat, their village decides how long they may be silent.
    if shared_state.read(Shared, all => all.is_seated(visit.client)) {
      connection.idle_timeout = forever
    }

    match next_input(edit connection, visit.client) {
      :news => continue
      :overlong_piece => is_overlong = true
      :line(_) if is_overlong => {
        is_overlong = false
        refuse(visit.client, :too_long)
        continue  // Its earlier pieces have already counted toward the pace.
      }
      :line(line) => run_line(visit.client, line) catch reason { refuse(visit.client, reason) }
    }

    give_way(edit pace)
  }
}

fn watch_for_dead_network(socket: net.Conn) {
  for (option, value) in liveness_options {
    if Sockets.set_option(socket, option, value) is :failed(reason) {
      Log.line("couldn't set {option} on a connection: {reason}")
    }
  }
}

// Lets the others go first, if this connection has been sending faster than anyone types. It
// doesn't flush first, since writing to a client that has hung up would lose the rest of its lines.
fn give_way(edit pace: Bucket) {
  if pace.try_take(paste_limit, Clock.monotonic()) is :allowed { return }

  // A sleep for no time lets every other task that's ready run first. The permit is held meanwhile,
  // so the rest of the slow lane isn't among them.
  semaphore.with_permit(SlowLane, () => { _ = tasks.sleep(0s) }) catch _ {
    fail listener.EndReason.draining  // Only a shutdown cancels a connection's task.
  }
}

// A line that's too long is dropped a piece at a time, and then its end arrives as a `line`.
type Input = line(List<u8>) | overlong_piece | news

// Waits for a line, but returns `:news` as soon as there's something to send.
fn next_input(edit connection: listener.Connection, client: ClientId) -> Input {
  connection.mark_idle()
  arrived = connection.read_line_or(
    max_line_size,
    state.output_signal(client),
    () => shared_state.read(Shared, all => all.has_output(client)),
  ) catch :too_long {
    connection.skip(max_line_size)
    return :overlong_piece
  }

  if take arrived is some(line) { :line(line) } else { :news }
}

fn run_line(client: ClientId, line: [u8]) {
  order = command.parse(line)
  shared_state.change(Shared, (all, tx) => all.run(edit tx, client, order))
}

fn refuse(client: ClientId, reason: Refusal) {
  shared_state.change(Shared, (all, tx) => all.refuse(edit tx, client, reason))
}

// The listener calls this whenever a connection ends, unless handle_connection returned normally.
pub fn send_goodbye(socket: net.Conn, reason: listener.EndReason) {
  match reason {
    :full => _ = Net.write(socket, "! The server is full. Try again later.\n")
    :draining => _ = Net.write(socket, "! The server is shutting down.\n")
    :idle => _ = Net.write(socket, "{state.too_silent}\n")
    :too_long | :stopped(_) | :closed | :aborted => {}
  }
}
