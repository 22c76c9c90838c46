// Chooses who studies which part, and in which room. A study room has one part and one language.
import ./device { Device, DeviceId, Group, Part, Room }
import ./liveness { Overdue }
import ./rules { is_responsive_room, part_of }

// In devices. Latecomers may fill a room beyond its starting size, so as not to study alone.
const max_starting_size = 5
const max_size = 8

pub data Placement { id: DeviceId, part: Part, room: Room }

spec fn is_valid(it: Placement, devices: [Device], part_count: Int) -> Bool {
  0 <= it.id < devices.size and devices[it.id].is_online and 0 <= it.part < part_count
}

spec fn is_placed(placements: [Placement], id: DeviceId) -> Bool {
  any it in placements { it.id == id }
}

// Those who are placed in one room have one part and one language.
spec fn rooms_agree(placements: [Placement], devices: [Device]) -> Bool {
  every a in placements {
    every b in placements {
      a.room != b.room
        or (a.part == b.part
          and devices.get(a.id)?.group.language == devices.get(b.id)?.group.language)
    }
  }
}

// Places every device that's online, in rooms that are numbered from `first_room`.
pub fn plan(devices: [Device], part_count: Int, first_room: Room) -> List<Placement> {
  proved require part_count > 0
  claim every it in result { is_valid(it, devices, part_count) and it.room >= first_room }
  claim every id, it in devices { not it.is_online or is_placed(result, id) }

  claim rooms_agree(result, devices)

  // Dealing the parts out in this order shares them evenly within each language and each of its
  // schools, so that a power cut takes about as much from every part.
  order = device.online_ids(devices)
    .sorted_by(id => (devices[id].group.language[..], devices[id].group.school[..]))
  var classes = Map<(Text, Part), List<DeviceId>>()
  for turn, id in order {
    invariant every key, ids in classes {
      0 <= key.1 < part_count and every it in ids {
        0 <= it < devices.size and devices[it].is_online and devices[it].group.language == key.0
      }
    }

    invariant every i in 0..turn {
      classes.get((devices[order[i]].group.language, i % part_count)) is some(ids)
        and ids.has(order[i])
    }

    classes.get_or_insert((devices[id].group.language, turn % part_count), []).push(id)
  }

  var placements = List<Placement>(), next_room = first_room
  for (_, part), ids in classes {
    invariant next_room >= first_room and rooms_agree(placements, devices)
    invariant every it in placements {
      is_valid(it, devices, part_count) and first_room <= it.room < next_room
    }

    invariant every key, done in classes {
      _rest.has(key) or every id in done { is_placed(placements, id) }
    }

    room_count = ids.size.ceil_div(max_starting_size)
    spec earlier = placements
    for turn, id in ids {
      invariant placements.size == earlier.size + turn and earlier.is_prefix_of(placements)
      invariant every i in 0..turn {
        placements[earlier.size + i].id == ids[i]
          and placements[earlier.size + i].part == part
          and next_room <= placements[earlier.size + i].room < next_room + room_count
      }

      placements.push(Placement { id, part, room: next_room + turn % room_count })
    }

    next_room += room_count
  }

  prove every i in 0..order.size { is_placed(placements, order[i]) }
  prove every id, it in devices { not it.is_online or order.has(id) }
  placements
}

// A latecomer studies a part that nobody is on, or else the one that their language has least of,
// first in their own school and then in all.
pub fn part_for_latecomer(devices: [Device], part_count: Int, group: Group) -> Part {
  List.filled_by(part_count, part => part).min_by(part => {
    total = head_count(devices, part)
    speakers = devices.filter(it => is_classmate(it, part, group.language))
    schoolmates = speakers.count(it => it.group.school == group.school)
    (total > 0, schoolmates, speakers.size, total)
  }) else panic("a lesson has parts")
}

// How many connected devices study a part, or have finished it.
fn head_count(devices: [Device], part: Part) -> Int {
  devices.count(it => it.is_online and it.part() == part)
}

// If nobody is on a part, returns a student to switch to it, from the part that has most to spare.
// A device that's overdue is neither switched nor counted on to stay.
pub fn substitute_for(devices: [Device], overdue: Overdue, part: Part) -> DeviceId? {
  claim if result is some(id) {
    0 <= id < devices.size
      and devices[id].is_studying()
      and not overdue.has(id)
      and any other, it in devices {
        other != id
          and it.is_online
          and part_of(it) == part_of(devices[id])
          and not overdue.has(other)
      }
  }

  if head_count(devices, part) > 0 { return none }
  responsive = device.online_ids(devices).filter(id => not overdue.has(id))
  students = responsive.filter(id => devices[id].is_studying()).reversed()
  id = try students.max_by(it => count_others_on_part(devices, responsive, it))
  if count_others_on_part(devices, responsive, id) > 0 { id } else { none }
}

fn count_others_on_part(devices: [Device], among: [DeviceId], id: DeviceId) -> Int {
  among.count(other => other != id and devices[other].part() == devices[id].part())
}

pub fn is_alone(devices: [Device], id: DeviceId) -> Bool {
  devices[id].room is some(room) and devices.count(it => it.is_in(room)) == 1
}

// Returns the smallest room where a device could study a part with others, if one has space. Those
// who are overdue take up space, but may be no company.
pub fn room_with_space(devices: [Device], overdue: Overdue, id: DeviceId, part: Part) -> Room? {
  claim if result is some(room) { is_responsive_room(devices, overdue, room) }
  claim if result is some(room) {
    any it in devices {
      it.room == room and it.part() == part and it.group.language == devices[id].group.language
    }
  }

  var sizes = Map<Room, Int>(), classmates = List<DeviceId>()
  for other, it in devices {
    invariant every room, _ in sizes {
      any mate in devices {
        mate.room == room and is_classmate(mate, part, devices[id].group.language)
      }
    }

    if other != id
        and is_classmate(it, part, devices[id].group.language)
        and it.room is some(room) {
      sizes.increment(room)
      classmates.push(other)
    }
  }

  responsive = liveness.responsive_rooms(devices, overdue, among: classmates)
  sizes.entry_list()
    .filter(entry => entry.value < max_size and responsive.has(entry.key))
    .min_by(entry => entry.value)?.key
}

fn is_classmate(it: Device, part: Part, language: Str) -> Bool {
  it.is_online and it.part() == part and it.group.language == language
}
