// Finds the parts that mixed rooms lack, and fills those gaps. Only connected devices count, and a
// device counts once however many experts share it, since they can only move together.
import ./device { Device, DeviceId, Part, Room }
import ./liveness { Overdue }
import ./rules {
  are_doubled, are_in_order, can_teach, has_spare, is_needless_loss, is_occupied,
  is_responsive_room, is_spare, is_spoken_in, is_taught, keeps_experts, keeps_responsive_experts,
  lacks, lists_gaps, moves_fill_gaps, only_rooms_differ, strands_nobody, wastes_no_spare,
  would_be_missed,
}

// A room that has someone in it, and nobody to teach a part.
pub data Gap { room: Room, part: Part }

// Returns them in order of room, and then of part.
pub fn gaps(devices: [Device], part_count: Int) -> List<Gap> {
  claim lists_gaps(result, devices, part_count)
  claim result.all_distinct(gap => gap)

  var rooms = Set<Room>(), taught = Set<(Room, Part)>()
  for id, it in devices {
    invariant every room: Room { rooms.has(room) == is_occupied(devices[..id], room) }
    invariant every room: Room {
      every part: Part {
        taught.has((room, part)) == is_taught(devices[..id], room, part)
      }
    }

    if it.is_online and it.room is some(room) {
      rooms.add(room)
      if it.role is :expert(part) { taught.add((room, part)) }
    }
  }

  in_order = rooms.keys().sorted()
  var found = List<Gap>()
  for done, room in in_order {
    invariant every gap: Gap {
      found.has(gap)
        == (in_order[..done].has(gap.room)
          and 0 <= gap.part < part_count
          and not taught.has((gap.room, gap.part)))
    }

    invariant are_in_order(found)

    spec earlier = found
    for part in 0..part_count {
      invariant every gap: Gap {
        found.has(gap)
          == (earlier.has(gap)
            or (gap.room == room and 0 <= gap.part < part and not taught.has((room, gap.part))))
      }

      invariant are_in_order(found)

      if not taught.has((room, part)) { found.push(Gap { room, part }) }
    }
  }

  found
}

// Fills every gap that it can, each by moving one spare expert.
pub fn repair(edit devices: List<Device>, overdue: Overdue, part_count: Int) {
  claim only_rooms_differ(old devices, devices)
  claim keeps_experts(old devices, devices)
  claim keeps_responsive_experts(old devices, devices, overdue)
  claim moves_fill_gaps(old devices, devices, part_count)
  claim strands_nobody(old devices, devices, overdue)
  claim wastes_no_spare(devices, overdue, part_count)

  // Spares go first to the rooms where somebody speaks their language.
  fill_gaps(edit devices, overdue, part_count, needs_language: true)
  fill_gaps(edit devices, overdue, part_count, needs_language: false)
}

fn fill_gaps(edit devices: List<Device>, overdue: Overdue, part_count: Int, needs_language: Bool) {
  claim only_rooms_differ(old devices, devices)
  claim keeps_experts(old devices, devices)
  claim keeps_responsive_experts(old devices, devices, overdue)
  claim moves_fill_gaps(old devices, devices, part_count)
  claim strands_nobody(old devices, devices, overdue)
  claim same_responsive_rooms(old devices, devices, overdue)
  claim needs_language or wastes_no_spare(devices, overdue, part_count)

  queue = nearly_whole_first(gaps(devices, part_count))
  for done, gap in queue {
    invariant every room: Room { is_occupied(devices, room) == is_occupied(old devices, room) }
    invariant every i in done..queue.size { not is_taught(devices, queue[i].room, queue[i].part) }
    invariant needs_language or every i in 0..done {
      is_taught(devices, queue[i].room, queue[i].part)
        or not has_spare(devices, overdue, queue[i].part)
        or not is_responsive_room(devices, overdue, queue[i].room)
    }

    if best_spare(devices, overdue, gap, needs_language) is some(id) {
      move_spare(edit devices, overdue, id, gap)
    }
  }
}

spec fn same_responsive_rooms(before: [Device], after: [Device], overdue: Overdue) -> Bool {
  every room: Room {
    is_responsive_room(after, overdue, room) == is_responsive_room(before, overdue, room)
  }
}

fn move_spare(edit devices: List<Device>, overdue: Overdue, id: DeviceId, gap: Gap) {
  proved require is_spare(devices, overdue, id, gap.part)
  proved require is_responsive_room(devices, overdue, gap.room)
  proved require not is_taught(devices, gap.room, gap.part)

  // **Language.** No move takes a room's only expert in its pupils' language, if another would do.
  proved require not is_needless_loss(devices, overdue, id, gap)
  claim only_rooms_differ(old devices, devices)
  claim every other in 0..devices.size {
    devices[other].room == if other == id { gap.room } else { (old devices)[other].room }
  }

  claim keeps_responsive_experts(old devices, devices, overdue)
  claim same_responsive_rooms(old devices, devices, overdue)
  claim every room: Room { is_occupied(devices, room) == is_occupied(old devices, room) }
  claim every room: Room {
    every part: Part {
      is_taught(devices, room, part)
        == (is_taught(old devices, room, part) or (room == gap.room and part == gap.part))
    }
  }

  claim every a in 0..devices.size {
    every b in 0..devices.size {
      every part: Part {
        if are_doubled(devices, a, b, part) { a != id and are_doubled(old devices, a, b, part) }
      }
    }
  }

  devices[id].room = gap.room
}

// When spares are scarce, this spends them on making rooms whole, and doesn't spread them thinly.
fn nearly_whole_first(all: [Gap]) -> List<Gap> {
  claim is_permutation(result, all)

  var counts = Map<Room, Int>()
  for gap in all { counts.increment(gap.room) }
  all.sorted_by(gap => counts[gap.room])
}

// Chooses one that its own room won't miss, and then the one that disturbs the fewest pupils. A
// room where everyone is overdue gets none yet, since the spare might be left there alone, and
// could never be taken back.
fn best_spare(devices: [Device], overdue: Overdue, gap: Gap, needs_language: Bool) -> DeviceId? {
  claim if is_responsive_room(devices, overdue, gap.room) {
    if result is some(id) {
      is_spare(devices, overdue, id, gap.part) and not is_needless_loss(devices, overdue, id, gap)
    } else {
      needs_language or not has_spare(devices, overdue, gap.part)
    }
  } else {
    result is none
  }

  languages = languages_spoken_in(devices, overdue, gap.room)
  if languages.is_empty() { return none }
  candidates = spares(devices, overdue, gap.part)
    .filter(id => not needs_language or languages.has(devices[id].group.language))
  if candidates.is_empty() { return none }
  missed = experts_missed(devices, overdue, gap.part)
  candidates.min_by(id => (missed.has(id), devices[id].group.pupils.size))
}

fn languages_spoken_in(devices: [Device], overdue: Overdue, room: Room) -> Set<Text> {
  claim result.is_empty() == not is_responsive_room(devices, overdue, room)
  claim every language: Text {
    result.has(language) == is_spoken_in(devices, overdue, room, language)
  }

  var languages = Set<Text>()
  for id, it in devices {
    invariant every language: Text {
      languages.has(language) == is_spoken_in(devices[..id], overdue, room, language)
    }

    if it.is_in(room) and not overdue.has(id) { languages.add(it.group.language) }
  }

  languages
}

// Returns the experts on a part whose room has another. One who is overdue may be gone, and so is
// neither moved nor counted on to stay.
fn spares(devices: [Device], overdue: Overdue, part: Part) -> List<DeviceId> {
  claim every id: DeviceId { result.has(id) == is_spare(devices, overdue, id, part) }

  positions_of_repeats(List.filled_by(devices.size, id => {
    if devices[id].teaches(part) and not overdue.has(id) { devices[id].room } else { none }
  }))
}

// Returns the experts on a part who are the only one in their language, in a room where someone
// else speaks it.
fn experts_missed(devices: [Device], overdue: Overdue, part: Part) -> Set<DeviceId> {
  claim every id, it in devices {
    if can_teach(it, part) and not overdue.has(id) {
      result.has(id) == would_be_missed(devices, overdue, id, part)
    }
  }

  // Two devices can talk if they have the same room and language.
  speakers = devices.map(it => if it.is_online { some((it.room, it.group.language)) } else { none })
  with_someone_to_talk_to = Set.of(positions_of_repeats(speakers))

  // An expert has a stand-in if they can talk to another responsive expert on the part.
  experts = List.filled_by(devices.size, id => {
    if devices[id].teaches(part) and not overdue.has(id) { speakers[id] } else { none }
  })

  with_a_stand_in = Set.of(positions_of_repeats(experts))
  with_someone_to_talk_to.difference(with_a_stand_in)
}

// Returns the positions of the keys that appear more than once.
fn positions_of_repeats<K: Key + Copy>(keys: [K?]) -> List<Int> {
  claim every at: Int {
    result.has(at)
      == (keys.get(at) is some(some(key)) and any other, it in keys { other != at and it == key })
  }

  var firsts = Map<K, Int>(), found = List<Int>()
  for at, it in keys {
    invariant every key, first in firsts { 0 <= first < at and keys[first] == key }
    invariant every done in 0..at {
      if keys[done] is some(key) {
        firsts.get(key) is some(first) and (first == done or (found.has(done) and found.has(first)))
      }
    }

    key = it else continue
    if firsts.get(key) is some(first) {
      // The first is listed again for each of the others, which does no harm.
      found.push(at)
      found.push(first)
    } else {
      firsts[key] = at
    }
  }

  found
}
