// Keeps the stick moving when its holder is a computer, silent or gone, sends news that was held
// back, frees idle seats, and forgets the meetings that nobody came back to.
import shared_state
import tasks
import ./state { Shared }

// Starting a task means waiting for every busy connection, so villages share that wait. But replies
// wait for the villages that have started, so they don't all start at once.
const max_ticks_at_once = 512

pub fn run() {
  while tasks.sleep(1s) is :woke {
    now = Clock.monotonic()
    homes = shared_state.read(Shared, all => all.villages_to_tick(now))
    tasks.each_index(homes.size, max_tasks: max_ticks_at_once, at => tick(homes[at]))
  }
}

// A bug in one village mustn't end the others' games.
fn tick(home: Str) {
  tasks.isolated(() => shared_state.change(Shared, (all, tx) => all.tick(edit tx, home))) catch e {
    Log.line("couldn't keep a village's time: {e}")
  }
}
