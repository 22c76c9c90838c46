// Which connected devices can be counted on. A power cut closes no connection, so the relay goes by
// the time since a device's last line:
//
//   under 12 s   It's *responsive*.
//   from 12 s    It's *overdue*. It's still connected, but has missed a PING and may have no power.
//   at 30 s      It's *silent*. Its connection is closed (see device_talk), and then it's away.
//
// Joining, mixing, merging and repairing all go by who is overdue.
import shared_state { Table, Visitor }
import ./device { Device, DeviceId, Room }
import ./lesson { Lesson }
import ./rules { is_responsive_room }

const overdue_after = 12s

pub type Overdue = Set<DeviceId>

// When each device's last line was read, by its lesson's serial and its id.
pub type LastHeard { pub readonly times: Table<(Int, DeviceId), MonotonicTime> = Table() }

pub fn LastHeard.new() -> LastHeard { LastHeard {} }

pub fn LastHeard.visit_tables(edit self, edit visitor: Visitor) { @times.visit(edit visitor) }

pub fn LastHeard.note(edit self, lesson_serial: Int, id: DeviceId, now: MonotonicTime) {
  @times.put((lesson_serial, id), now)
}

pub fn LastHeard.forget(edit self, lesson: Lesson) {
  for id in 0..lesson.seating.devices.size { @times.remove((lesson.serial, id)) }
}

pub fn LastHeard.overdue_in(self, lesson: Lesson, now: MonotonicTime) -> Overdue {
  // **Overdue.** These are exactly the connected devices that have sent no line for 12 s.
  claim every id, it in lesson.seating.devices {
    result.has(id) == (it.is_online and not @is_responsive(lesson, id, now))
  }

  var overdue = Set<DeviceId>()
  for id, it in lesson.seating.devices {
    invariant every other, that in lesson.seating.devices {
      overdue.has(other)
        == (other < id and that.is_online and not @is_responsive(lesson, other, now))
    }

    heard_at = @times.at((lesson.serial, id))
    if it.is_online and now - heard_at >= overdue_after { overdue.add(id) }
  }

  overdue
}

pub spec fn LastHeard.is_responsive(
  self,
  lesson: Lesson,
  id: DeviceId,
  now: MonotonicTime,
) -> Bool {
  @times.get((lesson.serial, id)) is some(heard_at) and now - heard_at < 12s
}

pub fn has_responsive_device(devices: [Device], overdue: Overdue, room: Room) -> Bool {
  claim result == is_responsive_room(devices, overdue, room)

  for id, it in devices {
    if it.is_in(room) and not overdue.has(id) { return true }
  }

  false
}

// Returns the rooms where at least one of the devices `among` is responsive.
pub fn responsive_rooms(devices: [Device], overdue: Overdue, among: [DeviceId]) -> Set<Room> {
  claim every room: Room {
    result.has(room) == any id in among {
      devices.get(id) is some(it) and it.is_online and it.room == room and not overdue.has(id)
    }
  }

  var rooms = Set<Room>()
  for id in among {
    if devices[id].is_online and not overdue.has(id) and devices[id].room is some(room) {
      rooms.add(room)
    }
  }

  rooms
}
