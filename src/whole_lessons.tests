// Random lessons from start to end, judged by the rules in NOTES.md.
import sim
import ./device { Device }
import ./samples { group, rooms_of }
import ./seating { Seating }

const part_count = 3
const schools: List<Text> = ["oak", "elm", "ash"]

// The parts that someone here can teach.
fn taught(devices: [Device]) -> Set<Int> {
  Set.of(devices.filter_map(it => if it.is_online and it.role is :expert(part) {
    part
  } else {
    none
  }))
}

fn set_power(edit seating: Seating, school: Str, is_on: Bool) {
  for id, it in copy seating.devices {
    if it.group.school != school or it.is_online == is_on { continue }
    if is_on { seating.reconnect(id, overdue: Set()) } else { seating.disconnect(id) }
  }
}

fn join_some(edit seating: Seating, count: Int) {
  for _ in 0..count {
    _ = seating.join(
      group(schools[Sim.below(3)], language: ["en", "en", "cy", "pl"][Sim.below(4)]),
      overdue: Set(),
    )
  }
}

// Pupils claim parts at random, and `studied` records the claims that should count.
fn claim_parts(edit seating: Seating, edit studied: Map<Int, Int>) {
  for id, it in copy seating.devices {
    if not it.is_online { continue }
    part = if Sim.below(4) > 0 { it.part() else 0 } else { Sim.below(part_count) }
    if seating.phase is :study and it.role == :student(part) { studied[id] = part }
    seating.declare_ready(id, part) catch _ {}
  }
}

fn mix_and_check(edit seating: Seating) {
  seating.mix() catch :wrong_phase { return }
  for room in rooms_of(seating.devices) { expect taught(room) == taught(seating.devices) }
}

fn repair_and_check(edit seating: Seating) {
  before = seating.devices
  seating.repair(overdue: Set())
  for room in rooms_of(before) {
    expect taught(seating.devices.filter(it => it.room == room[0].room)).has_all(taught(room))
  }
}

test "the rules hold after every step of a lesson" {
  simulate(() => {
    var seating = Seating(part_count), studied = Map<Int, Int>(), rooms_seen = Set<Int>()
    join_some(edit seating, Sim.below(30))
    for _ in 0..30 {
      match Sim.below(8) {
        0 => join_some(edit seating, 2)
        1 | 2 => set_power(edit seating, schools[Sim.below(3)], is_on: Sim.below(2) == 0)
        3 => seating.start_study() catch _ {}
        4 | 5 => claim_parts(edit seating, edit studied)
        6 => mix_and_check(edit seating)
        else => repair_and_check(edit seating)
      }

      for id, it in seating.devices {
        expect (if it.role is :expert(part) { part } else { none }) == studied.get(id)
        if it.is_online { expect (it.room is none) == (seating.phase is :lobby) }
      }

      rooms_seen.extend(seating.devices.filter_map(it => it.room))
      for room in 0..100 { expect seating.has_had(room) == rooms_seen.has(room) }

      if seating.phase is not :study { continue }
      for room in rooms_of(seating.devices) {
        expect room.all(
          it => it.part() == room[0].part() and it.group.language == room[0].group.language
        )
      }
    }
  })
}

test "three schools of any likely size can lose any one, and a repair makes every room whole" {
  var seating = Seating(part_count)
  sizes = [each(9, 14), each(10, 16), each(12, 15)]
  for n, school in schools {
    for k in 0..sizes[n] {
      _ = seating.join(group(school, language: if k < 3 { "cy" } else { "en" }), overdue: Set())
    }
  }

  seating.start_study()
  for id, it in copy seating.devices { seating.declare_ready(id, it.part() else panic("no part")) }
  seating.mix()

  set_power(edit seating, schools[each(0..3)], is_on: false)
  seating.repair(overdue: Set())
  expect rooms_of(seating.devices).all(room => taught(room).size == part_count)
}
