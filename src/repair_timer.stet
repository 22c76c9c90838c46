// When a lesson is next repaired. A school's devices are found missing one at a time, so a repair
// waits for things to settle. Otherwise it would move devices that have lost power too.

// This is longer than the 10 s between a device's PINGs, which is how far apart they can be missed.
// It's longer than liveness's 12 s too, so a device that lost power along with the last one to go
// is overdue by the time of the repair.
const quiet_time = 15s

// A device that keeps coming and going can't put a repair off for longer than this.
const longest_wait = 60s

data Unrest { began: MonotonicTime, latest: MonotonicTime }

pub type RepairTimer { unrest: Unrest? = none, is_unfinished: Bool = false }

pub fn RepairTimer.new() -> RepairTimer { RepairTimer {} }

// Starts the quiet time, or starts it again.
pub fn RepairTimer.disturb(edit self, now: MonotonicTime) {
  @unrest = Unrest { began: @unrest?.began else now, latest: now }
}

// Call this after a repair. One that's unfinished stays due, until a device comes or goes.
pub fn RepairTimer.restart(edit self, is_unfinished: Bool) { self = RepairTimer { is_unfinished } }

pub fn RepairTimer.is_due(self, now: MonotonicTime) -> Bool {
  unrest = @unrest else return @is_unfinished
  now - unrest.latest >= quiet_time or now - unrest.began >= longest_wait
}
