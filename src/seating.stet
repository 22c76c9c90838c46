// Where each of a lesson's devices is, and what it has studied. No other module can change that.
import ./coverage { Gap }
import ./device { Device, DeviceId, Group, Part, Room }
import ./mixing
import ./refusal { Refusal }
import ./study

pub type Phase = lobby | study | mixed

pub type Seating {
  pub readonly part_count: Int,
  pub readonly phase: Phase = :lobby,
  pub readonly devices: List<Device> = [],
  next_room: Room = 1,
}

pub fn Seating.new(part_count: Int) -> Seating { Seating { part_count } }

// ## Coming and going

pub fn Seating.join(edit self, take group: Group) -> DeviceId {
  id = @devices.size
  @devices.push(Device { group: Frozen.of(group) })
  @seat_latecomer(id)
  id
}

pub fn Seating.disconnect(edit self, id: DeviceId) { @devices[id].is_online = false }

pub fn Seating.reconnect(edit self, id: DeviceId) {
  @devices[id].is_online = true
  if @devices[id].room is none { @seat_latecomer(id) }
}

fn Seating.seat_latecomer(edit self, id: DeviceId) {
  match @phase {
    :lobby => {}
    :study => {
      part = study.part_for_latecomer(@devices, @part_count, @devices[id].group.language)
      @send_to_study(id, part)
    }
    :mixed => {
      room = mixing.room_for_latecomer(@devices, id) else @new_room()
      @devices[id].room = room
    }
  }
}

fn Seating.new_room(edit self) -> Room {
  @next_room += 1
  @next_room - 1
}

// ## Studying

pub fn Seating.start_study(edit self) {
  if @phase is not :lobby { fail Refusal.wrong_phase }
  @phase = :study
  for placement in study.plan(@devices, @part_count, @next_room) {
    @devices[placement.id].room = placement.room
    @devices[placement.id].role = :student(placement.part)
    @next_room = max(@next_room, placement.room + 1)
  }
}

fn Seating.send_to_study(edit self, id: DeviceId, part: Part) {
  room = study.room_with_space(@devices, id, part) else @new_room()
  @devices[id].room = room
  @devices[id].role = :student(part)
}

// The pupils name the part, so that a READY which crosses with a move can't count for the new one.
pub fn Seating.declare_ready(edit self, id: DeviceId, part: Part) {
  if @devices[id].part() != part { fail Refusal.not_studied }
  @devices[id].role = :expert(part)
}

// ## Teaching

// Regroups everyone into new rooms. It can be done again, as when a repair has too few spares.
pub fn Seating.mix(edit self) {
  if @phase is :lobby { fail Refusal.wrong_phase }
  @phase = :mixed
  for edit it in @devices {
    it.room = none
    if it.role is :student(_) { it.role = :listener }
  }

  room_count = mixing.room_count(@devices, @part_count)
  plan = mixing.plan(@devices, room_count)
  for id, edit it in @devices {
    if it.is_online { it.room = @next_room + plan[id] }
  }

  @next_room += room_count
  coverage.repair(edit @devices, @part_count)
}

// A study room is meant to have just one part, so it has no gaps.
pub fn Seating.gaps(self) -> List<Gap> {
  if @phase is :mixed { coverage.gaps(@devices, @part_count) } else { [] }
}

// ## Repairing

pub fn Seating.repair(edit self) {
  match @phase {
    :lobby => {}
    :study => @repair_study_rooms()
    :mixed => coverage.repair(edit @devices, @part_count)
  }
}

// Sees that every part is being studied, and that nobody studies alone who needn't. It only moves
// students, and never an expert.
fn Seating.repair_study_rooms(edit self) {
  for part in 0..@part_count {
    if study.substitute_for(@devices, @part_count, part) is some(id) { @send_to_study(id, part) }
  }

  for id in 0..@devices.size {
    :student(part) = @devices[id].role else continue
    if not @devices[id].is_online or not study.is_alone(@devices, id) { continue }
    if study.room_with_space(@devices, id, part) is some(room) { @devices[id].room = room }
  }
}
