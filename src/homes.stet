// The last step of a mix. A language whose own experts cover every part needs a *home*, which is a
// room where they do. Nearly always the plan has given it one, and then nobody moves.
import ./device { Device, DeviceId, Part, Room }
import ./expertise
import ./rules {
  are_doubled, can_teach, gives_languages_homes, has_expert, has_own_experts, is_home, is_occupied,
  is_taught, is_taught_in, keeps_experts, only_rooms_differ,
}

// Whoever moved is connected, and is in a room that already had someone.
spec fn only_regroups(before: [Device], after: [Device]) -> Bool {
  only_rooms_differ(before, after) and keeps_experts(before, after) and every id, it in after {
    it.room == before[id].room
      or (it.is_online and it.room is some(room) and is_occupied(before, room))
  }
}

// Everyone connected has a room, and it has an expert on every part that anyone can teach.
spec fn are_whole(devices: [Device]) -> Bool {
  every it in devices {
    if it.is_online {
      it.room is some(room) and every part: Part {
        if has_expert(devices, part) { is_taught(devices, room, part) }
      }
    }
  }
}

spec fn are_homes(devices: [Device], homes: Map<Text, Room>) -> Bool {
  every language, room in homes { is_home(devices, room, language) }
}

pub fn give_to_all(edit devices: List<Device>) {
  proved require are_whole(devices)
  claim only_regroups(old devices, devices) and are_whole(devices)
  claim gives_languages_homes(devices)

  // If nobody can teach, there's nothing for a language to cover.
  parts = expertise.taught_parts(devices)
  if parts.is_empty() { return }
  languages = Set.of(devices.map(it => it.group.language)).keys()
  var homes = Map<Text, Room>()
  for language in languages {
    if find_home(devices, parts, language) is some(room) { homes[language] = room }
  }

  covering = expertise.rooms_covered_by_language(devices)
  for done, language in languages {
    invariant are_homes(devices, homes)
    invariant every other in languages[..done] {
      if has_own_experts(old devices, other) { homes.has(other) }
    }

    if not homes.has(language) and covering.has(language) {
      homes[language] = make_home(edit devices, homes, language)
    }
  }

  prove every id, it in devices {
    if has_own_experts(devices, it.group.language) {
      homes.get(it.group.language) is some(room) and is_home(devices, room, it.group.language)
    }
  } by {
    moves_keep_experts(old devices, devices, it.group.language)
    prove languages.has((old devices)[id].group.language)
  }
}

proof fn moves_keep_experts(before: [Device], after: [Device], language: Str) {
  require only_rooms_differ(before, after)
  claim every part: Part { has_expert(after, part) == has_expert(before, part) }
  claim has_own_experts(after, language) == has_own_experts(before, language)
}

// Gathers the language in one room, which it returns. No other language loses its home.
fn make_home(edit devices: List<Device>, homes: Map<Text, Room>, language: Text) -> Room {
  proved require are_whole(devices) and has_own_experts(devices, language)
  proved require are_homes(devices, homes) and not homes.has(language)
  claim only_regroups(old devices, devices) and are_whole(devices)
  claim is_home(devices, result, language) and are_homes(devices, homes)

  room = choose_room(devices, homes, language)

  // If that's another language's home then every room is one, and can do without this language.
  prove if homes.values().has(room) { are_all_spare(devices, language) } by {
    prove every it in devices {
      if it.is_online and it.room is some(own) {
        any other, home in homes { home == own and other != language }
      }
    }
  }

  gather(edit devices, language, room)
  room
}

fn has_expert_speaking(devices: [Device], room: Room, part: Part, language: Str) -> Bool {
  claim result == is_taught_in(devices, room, part, language)

  devices.any(it => it.teaches(part) and it.room == room and it.speaks(language))
}

fn find_home(devices: [Device], parts: [Part], language: Str) -> Room? {
  claim if result is some(room) {
    every part in parts { is_taught_in(devices, room, part, language) }
  }

  devices
    .filter_map(it => if it.is_online and it.speaks(language) { it.room } else { none })
    .first_where(room => parts.all(part => has_expert_speaking(devices, room, part, language)))
}

// Chooses the room with most of its speakers, among those that are no other language's home if
// there are any.
fn choose_room(devices: [Device], homes: Map<Text, Room>, language: Str) -> Room {
  claim is_occupied(devices, result)
  claim not homes.values().has(result) or every it in devices {
    if it.is_online and it.room is some(room) { homes.values().has(room) }
  }

  var speakers = Map<Room, Int>()
  for id, it in devices {
    invariant every room: Room { speakers.has(room) == is_occupied(devices[..id], room) }

    if it.is_online and it.room is some(room) {
      speakers.get_or_insert(room, 0) += Int(it.speaks(language))
    }
  }

  taken = Set.of(homes.values())
  speakers.keys().max_by(room => (not taken.has(room), speakers[room]))
    else panic("an expert is connected")
}

// Each of the language's experts shares a room with one on that part in another language.
spec fn are_all_spare(devices: [Device], language: Str) -> Bool {
  every it in devices {
    if it.is_online and it.role is :expert(part) and it.group.language == language {
      any mate in devices {
        can_teach(mate, part) and mate.room == it.room and mate.group.language != language
      }
    }
  }
}

// Moves the language's speakers to the room, as far as their own rooms can do without them.
fn gather(edit devices: List<Device>, language: Str, room: Room) {
  proved require are_whole(devices) and is_occupied(devices, room)
  claim only_regroups(old devices, devices)
  claim every it in devices {
    if it.is_online and it.role is :expert(part) and it.group.language == language {
      is_taught_in(devices, room, part, language)
    }
  }

  // Those who speak another language only move out of that room, and only to keep a room whole.
  claim every id, it in old devices {
    if it.group.language != language and (it.room != room or are_all_spare(old devices, language)) {
      devices[id] == it
    }
  }

  for id in 0..devices.size {
    invariant only_regroups(old devices, devices)
    invariant every it in devices[..id] {
      if it.is_online and it.role is :expert(part) and it.group.language == language {
        is_taught_in(devices, room, part, language)
      }
    }

    invariant every other, it in old devices {
      is_left_alone = if it.group.language == language {
        other >= id
      } else {
        it.room != room or are_all_spare(old devices, language)
      }

      not is_left_alone or devices[other] == it
    }

    if devices[id].is_online and devices[id].speaks(language) { gather_one(edit devices, id, room) }
  }
}

// Moves the device to the room, swaps it with one that's there, or leaves it, so that no room loses
// a part.
fn gather_one(edit devices: List<Device>, id: DeviceId, room: Room) {
  spec was = (old devices)[id]
  proved require 0 <= id < devices.size and devices[id].is_online and devices[id].room is not none
  proved require is_occupied(devices, room)
  claim only_regroups(old devices, devices)
  claim if was.role is :expert(part) { is_taught_in(devices, room, part, was.group.language) }
  claim devices[id] == was or devices[id].room == room
  claim every other, it in old devices {
    other == id
      or devices[other] == it
      or (it.room == room
        and it.group.language != was.group.language
        and was.role is :expert(part)
        and not any mate in 0..devices.size { are_doubled(old devices, id, mate, part) })
  }

  match choose_transfer(devices, id, room) {
    :move => devices[id].room = room
    :swap(other) => {
      devices[other].room = devices[id].room
      devices[id].room = room
    }
    :stay => {}
  }
}

type Transfer = move | swap(DeviceId) | stay

// One who is their own room's only expert on a part changes places with an expert in this room, or
// stays if it has that part in their language already. Anyone else just moves.
fn choose_transfer(devices: [Device], id: DeviceId, room: Room) -> Transfer {
  :expert(part) = devices[id].role else return :move
  if not is_only_expert(devices, id, part) { return :move }
  if has_expert_speaking(devices, room, part, devices[id].group.language) { return :stay }
  other = devices.find_where(it => it.teaches(part) and it.room == room)
  :swap(other else panic("every room has every part"))
}

fn is_only_expert(devices: [Device], id: DeviceId, part: Part) -> Bool {
  for other, it in devices {
    if other != id and it.teaches(part) and it.room == devices[id].room { return false }
  }

  true
}
