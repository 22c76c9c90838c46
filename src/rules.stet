// The terms that the claims are written in. They read the devices' fields and call none of the
// code that they judge. The claims themselves are on Seating and its methods, so start there.
import unicode
import ./coverage { Gap }
import ./device { Device, DeviceId, Part, Room }
import ./liveness { Overdue }
import ./names { Name }

// ## Pupils

// No device leaves the list, and each has the same pupils as before.
pub spec fn keeps_groups(before: [Device], after: [Device]) -> Bool {
  before.size <= after.size and every id in 0..before.size { after[id].group == before[id].group }
}

// The name is on one of the school's devices, whether that's connected or away.
pub spec fn is_taken(devices: [Device], school: Name, name: Name) -> Bool {
  any it in devices {
    not it.is_removed
      and it.group.school == school
      and any pupil in it.group.pupils { unicode.name_key(pupil) == unicode.name_key(name) }
  }
}

// No name is on two of a school's devices, or twice on one. A removed device doesn't count.
pub spec fn seats_each_pupil_once(devices: [Device]) -> Bool {
  every a, one in devices {
    every b, other in devices {
      if not one.is_removed and not other.is_removed and one.group.school == other.group.school {
        every i, name in one.group.pupils {
          every j, other_name in other.group.pupils {
            (a == b and i == j) or unicode.name_key(name) != unicode.name_key(other_name)
          }
        }
      }
    }
  }
}

// The pupil is now the last of this device's pupils. Nothing else has changed, on any device.
pub spec fn adds_pupil(before: [Device], after: [Device], id: DeviceId, pupil: Name) -> Bool {
  only_device_differs(before, after, id)
    and before.get(id) is some(was)
    and after.get(id) is some(now)
    and now == Device { ..was, group: now.group }
    and now.group.school == was.group.school
    and now.group.language == was.group.language
    and now.group.pupils == was.group.pupils + [pupil]
}

// ## Rooms

// Some device belongs to the room, whether it's connected or away.
pub spec fn is_open(devices: [Device], room: Room) -> Bool {
  any it in devices { it.room == room }
}

pub spec fn is_occupied(devices: [Device], room: Room) -> Bool {
  any it in devices { it.is_online and it.room == room }
}

// Someone there is responsive: connected, and not overdue.
pub spec fn is_responsive_room(devices: [Device], overdue: Overdue, room: Room) -> Bool {
  any id, it in devices { it.is_online and it.room == room and not overdue.has(id) }
}

// Someone is connected there, but all of them are overdue, so it may really be empty.
pub spec fn is_overdue_room(devices: [Device], overdue: Overdue, room: Room) -> Bool {
  is_occupied(devices, room) and not is_responsive_room(devices, overdue, room)
}

// Each device is in a room that already had someone, or in one numbered from `first_new` on.
pub spec fn opens_only_new_rooms(before: [Device], after: [Device], first_new: Room) -> Bool {
  every it in after {
    if it.room is some(room) {
      room >= first_new or any other in before { other.room == room }
    }
  }
}

// The closed room's connected devices are in the other, and its away devices have no room. Nothing
// else has changed.
pub spec fn merges(before: [Device], after: [Device], from: Room, into: Room) -> Bool {
  after.size == before.size and every id, it in before {
    if it.room != from {
      after[id] == it
    } else if it.is_online {
      after[id] == Device { ..it, room: into }
    } else {
      after[id] == Device { ..it, room: none }
    }
  }
}

// ## What a change leaves alone

// Nothing at all has happened to any device but this one, which may be new.
pub spec fn only_device_differs(before: [Device], after: [Device], id: DeviceId) -> Bool {
  after.size == max(before.size, id + 1)
    and every other, it in before { other == id or after[other] == it }
}

pub spec fn only_rooms_differ(before: [Device], after: [Device]) -> Bool {
  after.size == before.size and every id in 0..before.size {
    after[id].group == before[id].group
      and after[id].is_online == before[id].is_online
      and after[id].is_removed == before[id].is_removed
      and after[id].role == before[id].role
  }
}

// Whoever has a room is still in it, with the same role.
pub spec fn keeps_seats(before: [Device], after: [Device]) -> Bool {
  before.size <= after.size and every id, it in before {
    it.room is none or (after[id].room == it.room and after[id].role == it.role)
  }
}

pub spec fn same_presence(before: [Device], after: [Device]) -> Bool {
  after.size == before.size
    and every id in 0..before.size { after[id].is_online == before[id].is_online }
}

// Whoever had been removed still is.
pub spec fn keeps_removed_out(before: [Device], after: [Device]) -> Bool {
  before.size <= after.size and every id, it in before { not it.is_removed or after[id].is_removed }
}

// ## Studying, and becoming an expert

pub spec fn part_of(it: Device) -> Part? {
  match it.role {
    :listener => none
    :student(part) | :expert(part) => part
  }
}

// Whoever was studying a part, or had finished it, is still on that part.
pub spec fn keeps_parts(before: [Device], after: [Device]) -> Bool {
  after.size == before.size and every id, it in before { part_of(after[id]) == part_of(it) }
}

// They speak one language, and are on one part.
pub spec fn are_classmates(a: Device, b: Device) -> Bool {
  a.group.language == b.group.language and part_of(a) is some(part) and part_of(b) == part
}

// Whoever is in a room in one list is a classmate of whoever is in that room in the other. This
// includes the devices that are away, since they may come back.
pub spec fn rooms_hold_classmates(these: [Device], those: [Device]) -> Bool {
  every a in these {
    every b in those { a.room is none or a.room != b.room or are_classmates(a, b) }
  }
}

// Each expert already was one, or was that part's student, and with the same pupils. A device that
// has just joined is neither.
pub spec fn experts_studied(before: [Device], after: [Device]) -> Bool {
  every id in 0..after.size {
    if after[id].role is :expert(part) {
      id < before.size
        and after[id].group == before[id].group
        and (before[id].role == :expert(part) or before[id].role == :student(part))
    }
  }
}

// The same devices are experts, on the same parts.
pub spec fn same_experts(before: [Device], after: [Device]) -> Bool {
  before.size <= after.size and every id in 0..after.size {
    every part: Part {
      (after[id].role == :expert(part)) == (id < before.size and before[id].role == :expert(part))
    }
  }
}

// ## Gaps

// The device is connected, and an expert on the part.
pub spec fn can_teach(it: Device, part: Part) -> Bool { it.is_online and it.role == :expert(part) }

// Someone connected is an expert on the part.
pub spec fn has_expert(devices: [Device], part: Part) -> Bool {
  any it in devices { can_teach(it, part) }
}

pub spec fn is_taught(devices: [Device], room: Room, part: Part) -> Bool {
  any it in devices { can_teach(it, part) and it.room == room }
}

pub spec fn lacks(devices: [Device], part_count: Int, room: Room, part: Part) -> Bool {
  0 <= part < part_count and is_occupied(devices, room) and not is_taught(devices, room, part)
}

// The list has exactly the parts that rooms lack, once each, in order of room and then of part.
pub spec fn lists_gaps(gaps: [Gap], devices: [Device], part_count: Int) -> Bool {
  are_in_order(gaps) and every gap: Gap {
    gaps.has(gap) == lacks(devices, part_count, gap.room, gap.part)
  }
}

pub spec fn are_in_order(gaps: [Gap]) -> Bool {
  every j in 0..gaps.size {
    every i in 0..j {
      gaps[i].room < gaps[j].room or (gaps[i].room == gaps[j].room and gaps[i].part < gaps[j].part)
    }
  }
}

// ## A mix covers every part

// Each room with someone in it has an expert on every part that anyone connected can teach.
pub spec fn covers_every_part(devices: [Device], part_count: Int) -> Bool {
  every room: Room {
    every part: Part {
      if lacks(devices, part_count, room, part) {
        every it in devices { not can_teach(it, part) }
      }
    }
  }
}

pub spec fn has_enough_experts(devices: [Device], part: Part, room_count: Int) -> Bool {
  experts = devices.count(it => can_teach(it, part))
  experts == 0 or experts >= room_count
}

// ## A mix gives each language a home

// The language's own connected experts cover every part that anyone connected can teach.
pub spec fn has_own_experts(devices: [Device], language: Str) -> Bool {
  every part: Part {
    if has_expert(devices, part) {
      any it in devices { can_teach(it, part) and it.group.language == language }
    }
  }
}

pub spec fn is_taught_in(devices: [Device], room: Room, part: Part, language: Str) -> Bool {
  any it in devices {
    can_teach(it, part) and it.room == room and it.group.language == language
  }
}

// The language's experts cover all those parts in this one room.
pub spec fn is_home(devices: [Device], room: Room, language: Str) -> Bool {
  every part: Part {
    if has_expert(devices, part) { is_taught_in(devices, room, part, language) }
  }
}

// Each language whose own experts cover every part has a room where they do.
pub spec fn gives_languages_homes(devices: [Device]) -> Bool {
  every it in devices {
    if it.is_online and has_own_experts(devices, it.group.language) {
      any room: Room { is_home(devices, room, it.group.language) }
    }
  }
}

// ## Latecomers

// The room is only an overdue one if every room with someone in it is.
pub spec fn avoids_overdue_rooms(devices: [Device], overdue: Overdue, room: Room) -> Bool {
  not is_overdue_room(devices, overdue, room)
    or every other: Room { not is_responsive_room(devices, overdue, other) }
}

// The room is responsive, and has nobody to teach the part.
pub spec fn needs_expert(devices: [Device], overdue: Overdue, room: Room, part: Part) -> Bool {
  is_responsive_room(devices, overdue, room) and not is_taught(devices, room, part)
}

// If the device is an expert that any room needs, this is such a room.
pub spec fn goes_where_needed(
  devices: [Device],
  overdue: Overdue,
  id: DeviceId,
  room: Room,
) -> Bool {
  devices[id].role is not :expert(part)
    or needs_expert(devices, overdue, room, part)
    or every other: Room { not needs_expert(devices, overdue, other, part) }
}

// ## A repair fills gaps with spares

// Two different devices in one room can teach the part.
pub spec fn are_doubled(devices: [Device], a: DeviceId, b: DeviceId, part: Part) -> Bool {
  0 <= a < devices.size
    and 0 <= b < devices.size
    and a != b
    and can_teach(devices[a], part)
    and can_teach(devices[b], part)
    and devices[a].room is not none
    and devices[a].room == devices[b].room
}

// The device's room has another expert on the part, and neither of them is overdue.
pub spec fn is_spare(devices: [Device], overdue: Overdue, id: DeviceId, part: Part) -> Bool {
  not overdue.has(id) and any other in 0..devices.size {
    are_doubled(devices, id, other, part) and not overdue.has(other)
  }
}

pub spec fn has_spare(devices: [Device], overdue: Overdue, part: Part) -> Bool {
  any id in 0..devices.size { is_spare(devices, overdue, id, part) }
}

// Whoever moved is now the only expert on their part, in a room that lacked it.
pub spec fn moves_fill_gaps(before: [Device], after: [Device], part_count: Int) -> Bool {
  after.size == before.size and every id in 0..before.size {
    after[id].room == before[id].room
      or (after[id].is_online
        and after[id].role is :expert(part)
        and after[id].room is some(room)
        and lacks(before, part_count, room, part)
        and every other in 0..after.size { not are_doubled(after, id, other, part) })
  }
}

// Wherever a responsive room lacks a part, no room has an expert on it to spare.
pub spec fn wastes_no_spare(devices: [Device], overdue: Overdue, part_count: Int) -> Bool {
  every room: Room {
    every part: Part {
      if lacks(devices, part_count, room, part) and is_responsive_room(devices, overdue, room) {
        not has_spare(devices, overdue, part)
      }
    }
  }
}

// ## A repair takes nobody who is needed, and strands nobody

// Each room that had an expert on a part still has one.
pub spec fn keeps_experts(before: [Device], after: [Device]) -> Bool {
  every room: Room {
    every part: Part {
      if is_taught(before, room, part) { is_taught(after, room, part) }
    }
  }
}

pub spec fn has_responsive_expert(
  devices: [Device],
  overdue: Overdue,
  room: Room,
  part: Part,
) -> Bool {
  any id, it in devices {
    can_teach(it, part) and it.room == room and not overdue.has(id)
  }
}

// No room loses its only expert on a part, whichever of the overdue devices have really lost power.
pub spec fn keeps_responsive_experts(before: [Device], after: [Device], overdue: Overdue) -> Bool {
  after.size == before.size
    and every id, it in before {
      not (overdue.has(id) and it.role is :expert(_)) or after[id] == it
    }
    and every room: Room {
      every part: Part {
        if has_responsive_expert(before, overdue, room, part) {
          has_responsive_expert(after, overdue, room, part)
        }
      }
    }
}

// Someone responsive is studying the part, or has finished it.
pub spec fn is_staffed(devices: [Device], overdue: Overdue, part: Part) -> Bool {
  any id, it in devices { it.is_online and part_of(it) == part and not overdue.has(id) }
}

// No part loses the last device that's on it, whichever overdue devices have really lost power.
pub spec fn keeps_parts_staffed(before: [Device], after: [Device], overdue: Overdue) -> Bool {
  every part: Part {
    if is_staffed(before, overdue, part) { is_staffed(after, overdue, part) }
  }
}

// Nobody is moved to a room where everyone is overdue.
pub spec fn strands_nobody(before: [Device], after: [Device], overdue: Overdue) -> Bool {
  after.size == before.size and every id in 0..before.size {
    after[id].room == before[id].room
      or (after[id].room is some(room) and not is_overdue_room(before, overdue, room))
  }
}

pub spec fn overdue_rooms_stay_unresponsive(
  before: [Device],
  after: [Device],
  overdue: Overdue,
) -> Bool {
  every room: Room {
    if is_overdue_room(before, overdue, room) { not is_responsive_room(after, overdue, room) }
  }
}

// ## A repair leaves a room its language, if it can

// The two are different devices, connected in one room, and speak one language.
pub spec fn can_talk(devices: [Device], a: DeviceId, b: DeviceId) -> Bool {
  a != b
    and devices.get(a) is some(one)
    and devices.get(b) is some(other)
    and one.is_online
    and other.is_online
    and one.room == other.room
    and one.group.language == other.group.language
}

// Without this expert, someone in its room would have nobody to teach them the part in their
// language, other than experts who are overdue.
pub spec fn would_be_missed(devices: [Device], overdue: Overdue, id: DeviceId, part: Part) -> Bool {
  (any other in 0..devices.size { can_talk(devices, id, other) }) and not any other, it in devices {
    can_talk(devices, id, other) and can_teach(it, part) and not overdue.has(other)
  }
}

// Someone there is responsive, and speaks the language.
pub spec fn is_spoken_in(devices: [Device], overdue: Overdue, room: Room, language: Str) -> Bool {
  any id, it in devices {
    it.is_online and it.room == room and not overdue.has(id) and it.group.language == language
  }
}

// This expert would be missed, and a spare who wouldn't could fill the gap just as well.
pub spec fn is_needless_loss(devices: [Device], overdue: Overdue, id: DeviceId, gap: Gap) -> Bool {
  devices.get(id) is some(taken)
    and would_be_missed(devices, overdue, id, gap.part)
    and any other, it in devices {
      is_spare(devices, overdue, other, gap.part)
        and not would_be_missed(devices, overdue, other, gap.part)
        and (is_spoken_in(devices, overdue, gap.room, it.group.language)
          or not is_spoken_in(devices, overdue, gap.room, taken.group.language))
    }
}
