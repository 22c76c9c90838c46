// Chooses how many mixed rooms there are, and who goes to each. Proved rules rest on two of these
// choices: room_count leaves enough experts for every room, and room_for_latecomer fills a gap and
// avoids overdue rooms. The plan is only a preference. After it, coverage.repair gives every room
// every part, and homes.give_to_all sees to languages.
import ./device { Device, DeviceId, Part, Room }
import ./expertise
import ./liveness { Overdue }
import ./rules {
  avoids_overdue_rooms, goes_where_needed, has_enough_experts, is_occupied, is_responsive_room,
  is_taught,
}

// ## How many rooms

// There are never more rooms than any part has experts, unless it has none at all.
pub fn room_count(devices: [Device], part_count: Int) -> Int {
  claim result >= 1 and every part in 0..part_count { has_enough_experts(devices, part, result) }

  var scarcest = max(devices.count(it => it.is_online) / part_count, 1)
  var after_power_cut = scarcest
  for part in 0..part_count {
    invariant 1 <= after_power_cut <= scarcest
    invariant every done in 0..part { has_enough_experts(devices, done, scarcest) }

    experts = devices.count(it => it.teaches(part))
    if experts == 0 { continue }
    scarcest = min(scarcest, experts)
    after_power_cut = min(after_power_cut, fewest_survivors(devices, part, experts))
  }

  // A repair can only move spare experts. So keep enough to make up for any one school, and split
  // up no language to make more rooms, as long as that no more than doubles the size of the rooms.
  max(min(after_power_cut, rooms_within_languages(devices)), scarcest.ceil_div(2))
}

// How many rooms there can be, if each language that covers every part keeps to itself.
fn rooms_within_languages(devices: [Device]) -> Int {
  limits = expertise.rooms_covered_by_language(devices)
  others = devices.filter(it => not limits.has(it.group.language))
  limits.values().sum() + expertise.rooms_covered(others, expertise.taught_parts(devices))
}

// How many of a part's experts are left if the school with most of them goes. No reserve would help
// a part that's all in one school, so that one asks for none.
fn fewest_survivors(devices: [Device], part: Part, experts: Int) -> Int {
  claim if experts > 0 { 0 < result <= experts }

  var by_school = Map<Text, Int>()
  for it in devices {
    if it.teaches(part) { by_school.increment(it.group.school) }
  }

  largest = by_school.values().max() else return experts
  if 0 < largest < experts { experts - largest } else { experts }
}

// ## Who goes where

// Who is in a room so far.
type Makeup {
  size: Int = 0,
  languages: Set<Text> = Set(),
  schools: Map<Text, Int> = Map(),
  experts: Map<Part, Int> = Map(),
}

fn Makeup.add(edit self, it: Device) {
  @size += 1
  @languages.add(it.group.language)
  @schools.increment(it.group.school)
  if it.role is :expert(part) { @experts.increment(part) }
}

fn Makeup.experts_like(self, it: Device) -> Int {
  if it.role is :expert(part) { @experts.get(part) else 0 } else { 0 }
}

// The lowest is the best room for the device.
fn Makeup.rank_for(self, it: Device) -> (Bool, Int, Int, Int) {
  schoolmates = @schools.get(it.group.school) else 0
  (not @languages.has(it.group.language), @experts_like(it), @size, schoolmates)
}

// Returns each device's room, counting from 0. It means nothing for a device that's away.
pub fn plan(devices: [Device], room_count: Int) -> List<Int> {
  claim result.size == devices.size
  claim every room in result { room_count < 1 or 0 <= room < room_count }

  ids = device.online_ids(devices)
  var speakers = Map<Text, Int>()
  for id in ids { speakers.increment(devices[id].group.language) }

  // A language with few speakers comes last, when it can see which rooms are smallest.
  order = ids.sorted_by(id => {
    it = devices[id]
    (-speakers[it.group.language], it.role is not :expert(_), it.part() else 0)
  })

  var rooms = rooms_by_language(speakers, expertise.rooms_covered_by_language(devices), room_count)
  var chosen = List.filled(devices.size, 0)
  for id in order {
    best = rooms.find_min_by(room => room.rank_for(devices[id])) else panic("there is a room")
    rooms[best].add(devices[id])
    chosen[id] = best
  }

  chosen
}

// Returns empty rooms, shared among the languages in proportion to their speakers. One that has a
// limit only goes over it if every language has reached its own.
fn rooms_by_language(
  speakers: Map<Text, Int>,
  limits: Map<Text, Int>,
  room_count: Int,
) -> List<Makeup> {
  claim result.size == room_count

  languages = speakers.entry_list()
  var rooms = List.filled(room_count, Makeup {}), shares = List.filled(languages.size, 0)
  for edit room in rooms {
    ranks = List.filled_by(languages.size, i => {
      is_full = limits.get(languages[i].key) is some(limit) and shares[i] >= limit
      (not is_full, F64(languages[i].value) / F64(shares[i] + 1))
    })

    next = ranks.find_max_by(rank => rank) else break
    shares[next] += 1
    room.languages.add(languages[next].key)
  }

  rooms
}

// Chooses among the rooms that have someone in them, and passes over those where everyone is
// overdue unless all are like that. An expert goes to one that lacks their part.
pub fn room_for_latecomer(devices: [Device], overdue: Overdue, id: DeviceId) -> Room? {
  claim if result is some(room) {
    avoids_overdue_rooms(devices, overdue, room) and any it in devices { it.room == room }
  }

  claim if result is some(room) {
    goes_where_needed(devices, overdue, id, room)
  } else {
    every room: Room { not is_responsive_room(devices, overdue, room) }
  }

  var rooms = Map<Room, Makeup>()
  for other, it in devices {
    invariant every room, _ in rooms {
      any mate in devices { mate.room == room }
    }

    invariant every room: Room { rooms.has(room) == is_occupied(devices[..other], room) }
    invariant every room: Room {
      every part: Part {
        experts = rooms.get(room)?.experts.get(part) else 0
        experts >= 0 and (experts > 0) == is_taught(devices[..other], room, part)
      }
    }

    if it.is_online and it.room is some(room) { rooms.get_or_insert(room, Makeup {}).add(it) }
  }

  responsive = liveness.responsive_rooms(devices, overdue, among: device.online_ids(devices))
  rooms.entry_list()
    .filter(room => responsive.is_empty() or responsive.has(room.key))
    .min_by(
      room => (room.value.experts_like(devices[id]) > 0, room.value.rank_for(devices[id]))
    )?.key
}
