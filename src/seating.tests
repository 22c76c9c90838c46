import ./samples { group, rooms_of }

type PartCount = Int where 2 <= it <= 4
type School = oak | elm | ash
type Language = en | cy | pl

fn seating_of(part_count: Int, devices: [(School, Language)]) -> Seating {
  var seating = Seating(part_count)
  for (school, language) in devices {
    _ = seating.join(group(school.name, language: language.name), overdue: Set())
  }

  seating
}

fn expect_one_part_and_language_in_each_room(seating: Seating) {
  for room in rooms_of(seating.devices) {
    expect room[0].part() is not none
    expect room.all(
      it => it.part() == room[0].part() and it.group.language == room[0].group.language
    )
  }
}

fn is_shared_evenly(devices: [Device], part_count: Int) -> Bool {
  counts = List.filled_by(part_count, part => devices.count(it => it.part() == part))
  counts.sum() == devices.size and counts.all(a => counts.all(b => a - b <= 1))
}

test "study rooms go by part and language, and the parts are shared evenly" (
  part_count: PartCount,
  devices: List<(School, Language)>,
) {
  var seating = seating_of(part_count, devices)
  seating.start_study()
  expect_one_part_and_language_in_each_room(seating)
  expect is_shared_evenly(seating.devices, part_count)
  for language in Language.all {
    speakers = seating.devices.filter(it => it.group.language == language.name)
    expect is_shared_evenly(speakers, part_count)
    for school in School.all {
      expect is_shared_evenly(speakers.filter(it => it.group.school == school.name), part_count)
    }
  }
}

test "whenever they join, a school's speakers of a language share the parts evenly" (
  part_count: PartCount,
  early: List<(School, Language)>,
  late: List<(School, Language)>,
) {
  var seating = seating_of(part_count, early)
  seating.start_study()
  for (school, language) in late {
    _ = seating.join(group(school.name, language: language.name), overdue: Set())
    speakers = seating.devices.filter(it => it.group.language == language.name)
    expect is_shared_evenly(speakers.filter(it => it.group.school == school.name), part_count)

    // No part is doubled while another has nobody, in the language or in the whole lesson.
    for devices in [speakers, seating.devices] {
      expect Set.of(devices.filter_map(it => it.part())).size == min(devices.size, part_count)
    }
  }
}

test "a large class is split into even rooms of up to five, which latecomers fill to eight" {
  var seating = seating_of(2, List.filled(22, (School.oak, Language.en)))
  seating.start_study()
  expect rooms_of(seating.devices).map(room => room.size).sorted() == [3, 3, 4, 4, 4, 4]

  for _ in 0..27 { _ = seating.join(group("oak"), overdue: Set()) }
  expect rooms_of(seating.devices).map(room => room.size).sorted() == [1, 8, 8, 8, 8, 8, 8]
  expect_one_part_and_language_in_each_room(seating)
}

test "two schools that arrive together after study has begun each get both parts" {
  var seating = Seating(2)
  seating.start_study()
  for school in ["oak", "elm", "oak", "elm"] { _ = seating.join(group(school), overdue: Set()) }
  expect seating.devices.filter_map(it => it.part()) == [0, 1, 1, 0]
}

test "a device that was away when study began gets a part when it's back" {
  var seating = seating_of(2, [(:oak, :en), (:elm, :cy)])
  seating.disconnect(1)
  seating.start_study()
  expect seating.devices[1].role == :listener

  seating.reconnect(1, overdue: Set())
  expect seating.devices[1].role == :student(1)
  expect seating.start_study() fails :wrong_phase
}

test "pupils can only be ready to teach the part that they were given" {
  var seating = seating_of(2, [(:oak, :en)])
  expect seating.declare_ready(0, 0) fails :not_studied

  seating.start_study()
  expect seating.declare_ready(0, 1) fails :not_studied
  seating.declare_ready(0, 0)
  expect seating.devices[0].role == :expert(0)
}

// Everyone studies, gets ready and is mixed.
fn mixed_seating(part_count: Int, devices: [(School, Language)]) -> Seating {
  var seating = seating_of(part_count, devices)
  seating.start_study()
  for id in 0..devices.size {
    seating.declare_ready(id, seating.devices[id].part() else panic("no part"))
  }

  seating.mix()
  seating
}

fn classes(sizes: [(School, Language, Int)]) -> List<(School, Language)> {
  sizes.flat_map(((school, language, size)) => List.filled(size, (school, language)))
}

test "one school is mixed into rooms with one expert on each part" {
  seating = mixed_seating(3, classes([(:oak, :en, 13)]))
  expect rooms_of(seating.devices).map(room => room.size).sorted() == [3, 3, 3, 4]
  expect seating.gaps().is_empty()
}

test "mixed rooms keep to a language when they can, and mix the schools" {
  seating =
    mixed_seating(3, classes([(:oak, :en, 12), (:oak, :cy, 6), (:elm, :en, 12), (:elm, :cy, 6)]))
  expect seating.gaps().is_empty()
  expect rooms_of(seating.devices).size == 6
  for room in rooms_of(seating.devices) {
    expect room.size == 6 and room.count(it => it.group.school == "oak") == 3
    expect room.all(it => it.group.language == room[0].group.language)
  }
}

test "two languages that each cover every part aren't split up to make one more room" {
  seating = mixed_seating(2, classes([(:oak, :en, 3), (:oak, :cy, 3)]))
  expect rooms_of(seating.devices).map(room => room.map(it => "{it.group.language}").join(" "))
    == ["en en en", "cy cy cy"]
}

type ClassSize = Int where 0 <= it <= 12
type Classes = List<(School, Language, ClassSize)> where it.size <= 6

fn covers_every_part_in(devices: [Device], language: Str, part_count: Int) -> Bool {
  speakers = devices.filter(it => it.group.language == language)
  Set.of(speakers.filter_map(it => it.part())).size == part_count
}

test "when all are ready, a mix teaches everyone in their own language if it covers every part" (
  part_count: PartCount,
  sizes: Classes,
) {
  seating = mixed_seating(part_count, classes(sizes.map(it => (it.0, it.1, Int(it.2)))))
  for room in rooms_of(seating.devices) {
    for it in room {
      expect covers_every_part_in(room, it.group.language, part_count)
        == covers_every_part_in(seating.devices, it.group.language, part_count)
    }
  }
}

// How many of a language's devices are experts on each of three parts, and how many are listeners.
type Few = Int where 0 <= it <= 3
type Speakers = [Few; 4]

test "whoever is ready, a language that covers every part has a room where it does" (
  languages: [Speakers; 4],
) {
  var seating = Seating(3)
  for n in 0..4 {
    for k in 0..12 {
      _ = seating.join(group(["oak", "elm"][k % 2], language: "l{n}"), Set())
    }
  }

  // Each language has four students on each part. Those who aren't needed leave.
  seating.start_study()
  var wanted = languages.map(speakers => speakers.map(count => Int(count)))
  for id, it in copy seating.devices {
    edit left = wanted[id / 12]
    part = it.part() else panic("no part")
    if left[part] > 0 {
      seating.declare_ready(id, part)
      left[part] -= 1
    } else if left[3] > 0 {
      left[3] -= 1
    } else {
      seating.remove(id)
    }
  }

  seating.mix()
  rooms = rooms_of(seating.devices)
  taught = Set.of(seating.devices.filter_map(it => it.part())).size
  expect rooms.all(room => Set.of(room.filter_map(it => it.part())).size == taught)
  if taught == 0 { return }
  expect rooms.size == mixing.room_count(seating.devices, 3)
  for n in 0..4 {
    expect rooms.any(room => covers_every_part_in(room, "l{n}", taught))
      == covers_every_part_in(seating.devices, "l{n}", taught)
  }
}

test "speakers who are too few for a room of their own share one that covers every part" {
  seating = mixed_seating(4, classes([(:oak, :pl, 2), (:oak, :en, 12)]))
  expect seating.gaps().is_empty()
  expect seating.devices[0].room == seating.devices[1].room
}

test "whoever wasn't ready, or joins after the mix, is a listener" {
  var seating = seating_of(2, classes([(:oak, :en, 2)]))
  expect seating.mix() fails :wrong_phase
  seating.start_study()
  seating.declare_ready(0, 0)
  seating.mix()
  _ = seating.join(group("elm"), overdue: Set())

  expect seating.declare_ready(each(1, 2), 1) fails :not_studied
  expect seating.devices.map(it => it.role) == [:expert(0), :listener, :listener]
  expect seating.devices.all(it => it.room == 3)
  expect seating.gaps() == [Gap { room: 3, part: 1 }]
}

test "an expert who missed the mix goes to a room that lacks their part" {
  var seating = mixed_seating(2, classes([(:oak, :en, 6)]))
  seating.disconnect(5)
  seating.mix()
  _ = seating.join(group("oak"), overdue: Set())
  seating.disconnect(each(1, 3))
  expect seating.gaps().size == 1

  seating.reconnect(5, overdue: Set())
  expect seating.gaps().is_empty()
}

test "a latecomer passes over a room where everyone is overdue, unless every room is like that" {
  var seating = mixed_seating(2, classes([(:oak, :en, 5)]))
  expect seating.devices.filter_map(it => it.room) == [3, 4, 4, 3, 3]

  (late, room) = each((Set.of([1]), 4), (Set.of([1, 2]), 3), (Set.of([0, 1, 2, 3, 4]), 4))
  id = seating.join(group("oak"), overdue: late)
  expect seating.devices[id].room == room
}

test "a part that loses all its students gets one from the part with most, but never an expert" {
  var seating = seating_of(3, classes([(:oak, :en, 7)]))
  seating.start_study()
  seating.declare_ready(6, 0)
  for id in [2, 5] { seating.disconnect(id) }

  seating.repair(overdue: Set())
  expect seating.devices.filter_map(it => it.part()) == [0, 1, 2, 2, 1, 2, 0]
  expect seating.declare_ready(3, 0) fails :not_studied
  expect_one_part_and_language_in_each_room(seating)
}

test "a part isn't left empty to fill another" {
  var seating = seating_of(2, classes([(:oak, :en, 2)]))
  seating.start_study()
  seating.disconnect(1)
  seating.repair(overdue: Set())
  expect seating.devices[0].role == :student(0)
}

test "a student who is left alone joins another room, but an expert stays" {
  var seating = seating_of(2, classes([(:oak, :en, 12)]))
  seating.start_study()
  expect seating.devices.filter_map(it => it.room) == [1, 3, 2, 4, 1, 3, 2, 4, 1, 3, 2, 4]
  seating.declare_ready(1, 1)
  for id in [4, 5, 8, 9] { seating.disconnect(id) }

  seating.repair(overdue: Set())
  expect seating.devices.filter_map(it => it.room) == [2, 3, 2, 4, 1, 3, 2, 4, 1, 3, 2, 4]
}

test "a lone student isn't moved while overdue, or to a room where everyone is" {
  var seating = seating_of(2, classes([(:oak, :en, 12)]))
  seating.start_study()
  for id in [4, 8] { seating.disconnect(id) }

  seating.repair(overdue: each(Set.of([0]), Set.of([2, 6, 10])))
  expect seating.devices[0].room == 1
  seating.repair(overdue: Set.of([2, 6]))
  expect seating.devices[0].room == 2
}

test "a lesson hasn't had a room whose number a mix gave to nobody" {
  var seating = mixed_seating(2, classes([(:oak, :en, 2)]))
  for id in 0..2 { seating.disconnect(id) }
  seating.mix()
  seating.reconnect(0, overdue: Set())
  expect List.filled_by(8, room => room).filter(room => seating.has_had(room)) == [1, 2, 3, 5]
}

test "removed devices make no difference to who studies what, or to a mix" (
  part_count: PartCount,
  removed: List<(School, Language)>,
  kept: List<(School, Language)>,
  are_ready: Bool,
) {
  var seatings = [seating_of(part_count, kept), seating_of(part_count, removed + kept)]
  for id in 0..removed.size { seatings[1].remove(id) }
  for edit seating in seatings {
    seating.start_study()
    for id, it in copy seating.devices {
      if are_ready and it.part() is some(part) { seating.declare_ready(id, part) }
    }

    seating.mix()
  }

  expect seatings[1].devices[removed.size..] == seatings[0].devices
}
