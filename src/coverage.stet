// Finds the parts that mixed rooms lack, and fills those gaps. Only connected devices count, and a
// device counts once however many experts share it, since they can only move together.
import ./device { Device, DeviceId, Part, Room }

// A room that has someone in it, and nobody to teach a part.
pub data Gap { room: Room, part: Part }

// Returns them in order of room, and then of part.
pub fn gaps(devices: [Device], part_count: Int) -> List<Gap> {
  var rooms = Set<Room>(), taught = Set<(Room, Part)>()
  for it in devices {
    if it.is_online and it.room is some(room) {
      rooms.add(room)
      if it.role is :expert(part) { taught.add((room, part)) }
    }
  }

  var found = List<Gap>()
  for room in rooms.keys().sorted() {
    for part in 0..part_count {
      if not taught.has((room, part)) { found.push(Gap { room, part }) }
    }
  }

  found
}

// Fills every gap that it can, each by moving one spare expert.
pub fn repair(edit devices: List<Device>, part_count: Int) {
  // Spares go first to the rooms where somebody speaks their language.
  fill_gaps(edit devices, part_count, needs_language: true)
  fill_gaps(edit devices, part_count, needs_language: false)
}

fn fill_gaps(edit devices: List<Device>, part_count: Int, needs_language: Bool) {
  for gap in nearly_whole_first(gaps(devices, part_count)) {
    languages = languages_in(devices, gap.room)
    chosen = spares(devices, gap.part)
      .filter(id => not needs_language or languages.has(devices[id].group.language))
      .min_by(id => devices[id].group.pupils.size)
    if chosen is some(id) { devices[id].room = gap.room }
  }
}

// When spares are scarce, this spends them on making rooms whole, and doesn't spread them thinly.
fn nearly_whole_first(all: [Gap]) -> List<Gap> {
  var counts = Map<Room, Int>()
  for gap in all { counts.increment(gap.room) }
  all.sorted_by(gap => counts[gap.room])
}

fn languages_in(devices: [Device], room: Room) -> Set<Text> {
  var languages = Set<Text>()
  for it in devices {
    if it.is_in(room) { languages.add(it.group.language) }
  }

  languages
}

// Returns the experts on a part whose room has another.
fn spares(devices: [Device], part: Part) -> List<DeviceId> {
  var firsts = Map<Room, DeviceId>(), found = List<DeviceId>()
  for id, it in devices {
    if it.teaches(part) and it.room is some(room) {
      if firsts.get(room) is some(first) {
        // The first is listed again for each of the others, which does no harm.
        found.push(id)
        found.push(first)
      } else {
        firsts[room] = id
      }
    }
  }

  found
}
