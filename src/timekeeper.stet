// Keeps the stick moving when its holder is a computer, silent or gone, sends news that was held
// back, frees idle seats, and forgets the meetings that nobody came back to.
import shared_state
import tasks
import ./state { Shared }

pub fn run() {
  while tasks.sleep(1s) is :woke {
    now = Clock.monotonic()
    for home in shared_state.read(Shared, all => all.villages_to_tick(now)) {
      // A bug in one village mustn't end the others' games.
      tasks.isolated(
        () => shared_state.change(Shared, (all, tx) => all.tick(edit tx, home))
      ) catch e {
        Log.line("couldn't keep a village's time: {e}")
      }
    }
  }
}
