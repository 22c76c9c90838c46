// The terms that the claims are written in. They read the devices' fields and call none of the
// code that they judge.
import ./device { Device, DeviceId, Part, Room }

// The device is connected, and an expert on the part.
pub spec fn can_teach(it: Device, part: Part) -> Bool { it.is_online and it.role == :expert(part) }

pub spec fn is_occupied(devices: [Device], room: Room) -> Bool {
  any it in devices { it.is_online and it.room == room }
}

pub spec fn is_taught(devices: [Device], room: Room, part: Part) -> Bool {
  any it in devices { can_teach(it, part) and it.room == room }
}

pub spec fn lacks(devices: [Device], part_count: Int, room: Room, part: Part) -> Bool {
  0 <= part < part_count and is_occupied(devices, room) and not is_taught(devices, room, part)
}

// Two different devices in one room can teach the part.
pub spec fn are_doubled(devices: [Device], a: DeviceId, b: DeviceId, part: Part) -> Bool {
  0 <= a < devices.size
    and 0 <= b < devices.size
    and a != b
    and can_teach(devices[a], part)
    and can_teach(devices[b], part)
    and devices[a].room is not none
    and devices[a].room == devices[b].room
}

pub spec fn is_spare(devices: [Device], id: DeviceId, part: Part) -> Bool {
  any other in 0..devices.size { are_doubled(devices, id, other, part) }
}

pub spec fn has_spare(devices: [Device], part: Part) -> Bool {
  any id in 0..devices.size { is_spare(devices, id, part) }
}

pub spec fn only_rooms_differ(before: [Device], after: [Device]) -> Bool {
  after.size == before.size and every id in 0..before.size {
    after[id].group == before[id].group
      and after[id].is_online == before[id].is_online
      and after[id].role == before[id].role
  }
}

// Each room that had an expert on a part still has one.
pub spec fn keeps_experts(before: [Device], after: [Device]) -> Bool {
  every room: Room {
    every part: Part {
      if is_taught(before, room, part) { is_taught(after, room, part) }
    }
  }
}

// Whoever moved is now the only expert on their part, in a room that lacked it.
pub spec fn moves_fill_gaps(before: [Device], after: [Device], part_count: Int) -> Bool {
  after.size == before.size and every id in 0..before.size {
    after[id].room == before[id].room
      or (after[id].is_online
        and after[id].role is :expert(part)
        and after[id].room is some(room)
        and lacks(before, part_count, room, part)
        and every other in 0..after.size { not are_doubled(after, id, other, part) })
  }
}

// Wherever a room lacks a part, no room has an expert on it to spare.
pub spec fn wastes_no_spare(devices: [Device], part_count: Int) -> Bool {
  every room: Room {
    every part: Part {
      if lacks(devices, part_count, room, part) { not has_spare(devices, part) }
    }
  }
}
