// Repairs each lesson's rooms when its timer says so.
import shared_state
import tasks
import ./state { Shared }

pub fn run() {
  while tasks.sleep(1s) is :woke {
    for teacher in shared_state.read(Shared, state => state.lessons_due(Clock.monotonic())) {
      // A fault in one lesson mustn't end the others.
      tasks.isolated(
        () => shared_state.change(Shared, (state, tx) => state.repair(edit tx, teacher))
      ) catch why {
        Log.line("a repair failed: {why}")
      }
    }
  }
}
