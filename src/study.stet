// Chooses who studies which part, and in which room. A study room has one part and one language.
import ./device { Device, DeviceId, Part, Room }

// In devices. Latecomers may fill a room beyond its starting size, so as not to study alone.
const max_starting_size = 5
const max_size = 8

pub data Placement { id: DeviceId, part: Part, room: Room }

// Places every device that's online, in rooms that are numbered from `first_room`.
pub fn plan(devices: [Device], part_count: Int, first_room: Room) -> List<Placement> {
  // Dealing the parts out in this order shares them evenly within each language and each of its
  // schools, so that a power cut takes about as much from every part.
  order = device.online_ids(devices)
    .sorted_by(id => (devices[id].group.language[..], devices[id].group.school[..]))
  var classes = Map<(Text, Part), List<DeviceId>>()
  for turn, id in order {
    classes.get_or_insert((devices[id].group.language, turn % part_count), []).push(id)
  }

  var placements = List<Placement>(), next_room = first_room
  for (_, part), ids in classes {
    room_count = ids.size.ceil_div(max_starting_size)
    for turn, id in ids {
      placements.push(Placement { id, part, room: next_room + turn % room_count })
    }

    next_room += room_count
  }

  placements
}

// A latecomer studies a part that nobody is on, or else the one that their language has least of.
pub fn part_for_latecomer(devices: [Device], part_count: Int, language: Str) -> Part {
  List.filled_by(part_count, part => part).min_by(part => {
    total = head_count(devices, part)
    speakers = devices.count(it => is_classmate(it, part, language))
    (total > 0, speakers, total)
  }) else panic("a lesson has parts")
}

// How many connected devices study a part, or have finished it.
fn head_count(devices: [Device], part: Part) -> Int {
  devices.count(it => it.is_online and it.part() == part)
}

// If nobody is on a part, returns a student to switch to it, from the part that has most to spare.
pub fn substitute_for(devices: [Device], part_count: Int, part: Part) -> DeviceId? {
  claim if result is some(id) { 0 <= id < devices.size and devices[id].is_studying() }

  counts = List.filled_by(part_count, it => head_count(devices, it))
  if counts[part] > 0 { return none }
  most =
    try devices.filter_map(it => if it.is_studying() { counts[try it.part()] } else { none }).max()
  if most < 2 { return none }
  devices.find_last_where(it => it.is_studying() and it.part() is some(own) and counts[own] == most)
}

pub fn is_alone(devices: [Device], id: DeviceId) -> Bool {
  devices[id].room is some(room) and devices.count(it => it.is_in(room)) == 1
}

// Returns the smallest room where a device could study a part with others, if one has space.
pub fn room_with_space(devices: [Device], id: DeviceId, part: Part) -> Room? {
  var sizes = Map<Room, Int>()
  for other, it in devices {
    if other != id
        and is_classmate(it, part, devices[id].group.language)
        and it.room is some(room) {
      sizes.increment(room)
    }
  }

  sizes.entry_list().filter(entry => entry.value < max_size).min_by(entry => entry.value)?.key
}

fn is_classmate(it: Device, part: Part, language: Str) -> Bool {
  it.is_online and it.part() == part and it.group.language == language
}
