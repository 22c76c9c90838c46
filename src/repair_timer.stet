// When a lesson is next repaired. A school's devices are found missing one at a time, so a repair
// waits for things to settle. Otherwise it would move devices that have lost power too.

// This is longer than the 10 s between a device's PINGs, which is how far apart they can be missed.
const quiet_time = 15s

// A device that keeps coming and going can't put a repair off for longer than this.
const longest_wait = 60s

data Unrest { began: MonotonicTime, latest: MonotonicTime }

pub type RepairTimer { unrest: Unrest? = none }

pub fn RepairTimer.new() -> RepairTimer { RepairTimer {} }

// Call this when a device comes or goes.
pub fn RepairTimer.disturb(edit self, now: MonotonicTime) {
  @unrest = Unrest { began: @unrest?.began else now, latest: now }
}

pub fn RepairTimer.is_due(self, now: MonotonicTime) -> Bool {
  @unrest is some(it) and (now - it.latest >= quiet_time or now - it.began >= longest_wait)
}
