// Which connections a change wakes. A wakeup carries nothing: a connection that gets one looks for
// its own news.
import shared_state { Tx }
import tasks { Notify }
import ./device { Device, DeviceId, Room }

const root = Notify.new()

// ## What a connection waits on

// Only a teacher who is watching a room is woken for messages.
pub fn for_teacher(teacher: Str, is_watching: Bool) -> Notify {
  if is_watching { for_lesson(teacher).derive_from_text("watching") } else { for_lesson(teacher) }
}

pub fn for_device(teacher: Str, id: DeviceId) -> Notify { for_lesson(teacher).derive(id) }

fn for_lesson(teacher: Str) -> Notify { root.derive_from_text(teacher) }

// ## What a change calls

pub fn wake_teacher(edit tx: Tx, teacher: Str) {
  tx.wake_all(for_teacher(teacher, is_watching: false))
  tx.wake_all(for_teacher(teacher, is_watching: true))
}

pub fn wake_device(edit tx: Tx, teacher: Str, id: DeviceId) { tx.wake_all(for_device(teacher, id)) }

pub fn wake_for_edit(edit tx: Tx, teacher: Str, before: [Device], after: [Device]) {
  wake_teacher(edit tx, teacher)
  wake_rooms(edit tx, teacher, after, changed_rooms(before, after))
}

pub fn wake_for_message(edit tx: Tx, teacher: Str, devices: [Device], rooms: Set<Room>) {
  wake_rooms(edit tx, teacher, devices, rooms)
  tx.wake_all(for_teacher(teacher, is_watching: true))
}

fn wake_rooms(edit tx: Tx, teacher: Str, devices: [Device], rooms: Set<Room>) {
  for id, it in devices {
    if it.room is some(room) and rooms.has(room) { wake_device(edit tx, teacher, id) }
  }
}

fn changed_rooms(before: [Device], after: [Device]) -> Set<Room> {
  // It has the room that each changed device was in, and the one that it's in now.
  claim every id, it in after {
    if before.get(id) != it {
      (it.room is not some(room) or result.has(room))
        and (before.get(id)?.room is not some(left) or result.has(left))
    }
  }

  var rooms = Set<Room>()
  for id, it in after {
    if before.get(id) == it { continue }
    if before.get(id)?.room is some(room) { rooms.add(room) }
    if it.room is some(room) { rooms.add(room) }
  }

  rooms
}
