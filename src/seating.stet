// Where each of a lesson's devices is, and what it has studied. No other module can change that.
import ./device { Device, DeviceId, Group, Part, Room }
import ./refusal { Refusal }
import ./study

pub type Phase = lobby | study

pub type Seating {
  pub readonly part_count: Int,
  pub readonly phase: Phase = :lobby,
  pub readonly devices: List<Device> = [],
  next_room: Room = 1,
}

pub fn Seating.new(part_count: Int) -> Seating { Seating { part_count } }

// ## Coming and going

pub fn Seating.join(edit self, take group: Group) -> DeviceId {
  id = @devices.size
  @devices.push(Device { group: Frozen.of(group) })
  @seat_latecomer(id)
  id
}

pub fn Seating.disconnect(edit self, id: DeviceId) { @devices[id].is_online = false }

pub fn Seating.reconnect(edit self, id: DeviceId) {
  @devices[id].is_online = true
  if @devices[id].room is none { @seat_latecomer(id) }
}

fn Seating.seat_latecomer(edit self, id: DeviceId) {
  match @phase {
    :lobby => {}
    :study => {
      part = study.part_for_latecomer(@devices, @part_count, @devices[id].group.language)
      @send_to_study(id, part)
    }
  }
}

fn Seating.new_room(edit self) -> Room {
  @next_room += 1
  @next_room - 1
}

// ## Studying

pub fn Seating.start_study(edit self) {
  if @phase is not :lobby { fail Refusal.wrong_phase }
  @phase = :study
  for placement in study.plan(@devices, @part_count, @next_room) {
    @devices[placement.id].room = placement.room
    @devices[placement.id].role = :student(placement.part)
    @next_room = max(@next_room, placement.room + 1)
  }
}

fn Seating.send_to_study(edit self, id: DeviceId, part: Part) {
  room = study.room_with_space(@devices, part, @devices[id].group.language) else @new_room()
  @devices[id].room = room
  @devices[id].role = :student(part)
}

// The pupils name the part, so that a READY which crosses with a move can't count for the new one.
pub fn Seating.declare_ready(edit self, id: DeviceId, part: Part) {
  if @devices[id].part() != part { fail Refusal.not_studied }
  @devices[id].role = :expert(part)
}
