// Where each of a lesson's devices is, and what it has studied. No other module can change that.
import ./coverage { Gap }
import ./device { Audience, Device, DeviceId, Group, Part, Room }
import ./homes
import ./lemmas
import ./liveness { Overdue }
import ./mixing
import ./names { Name }
import ./refusal { Refusal }
import ./rules {
  adds_pupil, avoids_overdue_rooms, covers_every_part, experts_studied, gives_languages_homes,
  goes_where_needed, is_open, is_responsive_room, is_taught, keeps_experts, keeps_groups,
  keeps_parts_staffed, keeps_removed_out, keeps_responsive_experts, keeps_seats, lists_gaps, merges,
  moves_fill_gaps, only_device_differs, opens_only_new_rooms, overdue_rooms_stay_unresponsive,
  part_of, rooms_hold_classmates, same_experts, same_presence, strands_nobody, wastes_no_spare,
}
import ./study

pub type Phase = lobby | study | mixed

pub type Seating {
  pub readonly part_count: Int,
  pub readonly phase: Phase = :lobby,
  pub readonly devices: List<Device> = [],
  next_room: Room = 1,
  skipped_rooms: List<Room> = [],  // The numbers that a mix set aside, and gave to nobody.
}
  // **Together.** Only add_pupil changes who is at a device, and a device has just one room.
  claim every method except [add_pupil] { keeps_groups(old @devices, @devices) }

  // **Phases.** Only the teacher's two signals move the lesson on, and its parts never change.
  claim every method except [start_study, mix] { @phase == old @phase }
  claim every method { @part_count == old @part_count }
  claim @part_count > 0

  // **Seats.** Nobody has a room in the lobby, and after it whoever is connected has one. A room's
  // number is never given to another room, which would inherit its conversation.
  claim every it in @devices { @phase is not :lobby or it.room is none }
  claim every it in @devices {
    if it.room is some(room) { room < @next_room }
  }
  claim every method { @next_room >= old @next_room }
  claim every method { opens_only_new_rooms(old @devices, @devices, old @next_room) }
  claim every it in @devices { @phase is :lobby or not it.is_online or it.room is not none }

  // **Study rooms.** Each has one of the lesson's parts and one language, and keeps them.
  claim if @phase is :study { rooms_hold_classmates(@devices, @devices) }
  claim every method {
    if @phase is :study { rooms_hold_classmates(old @devices, @devices) }
  }
  claim every it in @devices {
    if part_of(it) is some(part) { 0 <= part < @part_count }
  }

  // **Staying put.** Only a mix, a merge, a repair or its removal takes a device out of its room.
  // Only a mix, a merge that closes it, or the expert's own leaving or removal, can cost a room its
  // only expert on a part. (Private helpers count as methods, so a repair's are let off too.)
  claim every method except [
    declare_ready,
    mix,
    merge,
    remove,
    repair,
    repair_study_rooms,
    send_to_study,
  ] { keeps_seats(old @devices, @devices) }
  claim every method except [disconnect, mix, merge, remove] {
    keeps_experts(old @devices, @devices)
  }

  // **Experts.** Only declare_ready makes one, out of a student of that part, and only in a study
  // room. Nobody is added to one, and only its removal unmakes one.
  claim every method except [declare_ready, remove] { same_experts(old @devices, @devices) }
  claim every method { experts_studied(old @devices, @devices) }
  claim every it in @devices {
    if it.role is :student(_) { @phase is :study and it.room is not none }
  }
  claim every it in @devices {
    if it.role is :expert(_) {
      @phase is :mixed or (@phase is :study and it.room is not none)
    }
  }

  // **Removed.** It's for good, and the device is never connected, in a room or on a part again.
  claim every method { keeps_removed_out(old @devices, @devices) }
  claim every it in @devices {
    if it.is_removed {
      not it.is_online and it.room is none and it.role is :listener
    }
  }

pub fn Seating.new(part_count: Int) -> Seating {
  require part_count > 0

  Seating { part_count }
}

pub fn Seating.has_device(self, id: DeviceId) -> Bool {
  @devices.get(id) is some(it) and not it.is_removed
}

// Whether the room is open, or ever was.
pub fn Seating.has_had(self, room: Room) -> Bool {
  1 <= room < @next_room and not @skipped_rooms.has(room)
}

pub fn Seating.rooms_for(self, audience: Audience) -> Set<Room> {
  claim if @phase is :lobby {
    fails :wrong_phase
  } else if audience is :room(room) and not is_open(@devices, room) {
    fails :no_room
  } else {
    succeeds and every room: Room {
      result.has(room)
        == (is_open(@devices, room) and (audience is :all_rooms or audience == :room(room)))
    }
  }

  if @phase is :lobby { fail Refusal.wrong_phase }
  open = device.open_rooms(@devices)
  :room(room) = audience else return open
  if not open.has(room) { fail Refusal.no_room }
  Set.of([room])
}

// ## Coming and going

pub fn Seating.join(edit self, take group: Group, overdue: Overdue) -> DeviceId {
  // **Joining.** It adds one device, which gets a room once there are any, and affects no other.
  claim result == old @devices.size and only_device_differs(old @devices, @devices, result)
  claim @devices[result].group == group and @devices[result].is_online
  claim (@devices[result].room is none) == (@phase is :lobby)
  claim if @devices[result].room is some(room) { avoids_overdue_rooms(old @devices, overdue, room) }

  id = @devices.size
  @devices.push(Device { group: Frozen.of(group), is_online: false })
  @reconnect(id, overdue)
  id
}

pub fn Seating.disconnect(edit self, id: DeviceId) {
  // **Leaving.** The device is away, and nothing else changes.
  claim only_device_differs(old @devices, @devices, id)
  claim @devices[id] == Device { ..(old @devices)[id], is_online: false }

  @devices[id].is_online = false
}

pub fn Seating.remove(edit self, id: DeviceId) {
  // **Removing.** No other device is affected.
  claim only_device_differs(old @devices, @devices, id) and @devices[id].is_removed

  @devices[id] = Device { group: @devices[id].group, is_online: false, is_removed: true }
}

pub fn Seating.reconnect(edit self, id: DeviceId, overdue: Overdue) {
  proved require @has_device(id)

  // **Coming back.** The device returns to its own room and role, or gets a room if it had none.
  // No other is affected.
  claim only_device_differs(old @devices, @devices, id) and @devices[id].is_online
  claim if (old @devices)[id].room is not none {
    @devices[id] == Device { ..(old @devices)[id], is_online: true }
  } else {
    @devices[id].room is not some(room) or avoids_overdue_rooms(old @devices, overdue, room)
  }

  claim (@devices[id].room is none) == (@phase is :lobby)

  // An expert who missed the mix fills a gap, if a responsive room has one.
  claim if (old @devices)[id].room is none and @devices[id].room is some(room) {
    goes_where_needed(old @devices, overdue, id, room)
  }

  if @devices[id].room is none { @seat_latecomer(id, overdue) }
  @devices[id].is_online = true
}

fn Seating.seat_latecomer(edit self, id: DeviceId, overdue: Overdue) {
  proved require @has_device(id) and @devices[id].room is none

  match @phase {
    :lobby => {}
    :study => {
      part = study.part_for_latecomer(@devices, @part_count, @devices[id].group)
      @send_to_study(id, part, overdue)
    }
    :mixed => {
      room = mixing.room_for_latecomer(@devices, overdue, id) else @new_room()
      @devices[id].room = room
    }
  }
}

fn Seating.new_room(edit self) -> Room {
  @next_room += 1
  @next_room - 1
}

// ## Adding a pupil

pub fn Seating.add_pupil(edit self, id: DeviceId, pupil: Name) {
  // **Adding.** The name goes at the end of that device's pupils, and nothing else changes.
  claim if succeeds {
    adds_pupil(old @devices, @devices, id, pupil)
  } else {
    identical(self, old self)
  }

  claim if (old @devices)[id].role is :expert(_) { fails :not_studied } else { succeeds }

  // A device's pupils share its role, and this one wasn't there to study the part.
  if @devices[id].role is :expert(_) { fail Refusal.not_studied }
  @devices[id].group.edit_value(group => group.pupils.push(pupil))
}

// ## Studying

pub fn Seating.start_study(edit self) {
  claim succeeds == (old @phase is :lobby)
  claim if succeeds { @phase is :study }
  claim same_presence(old @devices, @devices)

  if @phase is not :lobby { fail Refusal.wrong_phase }
  @phase = :study
  plan = study.plan(@devices, @part_count, @next_room)
  for done, placement in plan {
    invariant same_presence(old @devices, @devices) and keeps_groups(old @devices, @devices)
    invariant every it in plan[..done] { @devices[it.id].room is not none }
    invariant every id, it in @devices {
      it == (old @devices)[id] or any placed in plan[..done] {
        placed.id == id and it.room == placed.room and it.role == :student(placed.part)
      }
    }

    @devices[placement.id].room = placement.room
    @devices[placement.id].role = :student(placement.part)
    @next_room = max(@next_room, placement.room + 1)
  }
}

fn Seating.send_to_study(edit self, id: DeviceId, part: Part, overdue: Overdue) {
  proved require @phase is :study
    and @has_device(id)
    and @devices[id].role is not :expert(_)
    and 0 <= part < @part_count

  room = study.room_with_space(@devices, overdue, id, part) else @new_room()
  @devices[id].room = room
  @devices[id].role = :student(part)
}

// The pupils name the part, so that a READY which crosses with a move can't count for the new one.
pub fn Seating.declare_ready(edit self, id: DeviceId, part: Part) {
  claim succeeds
    == (old @devices[id].role == :student(part) or old @devices[id].role == :expert(part))
  claim if succeeds { @devices[id].role == :expert(part) }
  claim every other in 0..@devices.size { other == id or @devices[other] == (old @devices)[other] }
  claim @devices[id] == Device { ..(old @devices)[id], role: @devices[id].role }

  if @devices[id].part() != part { fail Refusal.not_studied }
  @devices[id].role = :expert(part)
}

// ## Teaching

// Regroups everyone into new rooms. It can be done again, as when a repair has too few spares.
pub fn Seating.mix(edit self) {
  // **Mixing.** Everyone connected gets a new room, and it covers every part that anyone can teach.
  claim if old @phase is :lobby {
    fails :wrong_phase and identical(self, old self)
  } else {
    succeeds
  }

  claim if succeeds {
    @phase is :mixed and covers_every_part(@devices, @part_count)
  }

  // **Languages.** One whose own experts cover those parts has a room where they do.
  claim if succeeds { gives_languages_homes(@devices) }

  claim if succeeds {
    every it in @devices {
      if it.room is some(room) { room >= old @next_room }
    }
  }

  claim same_presence(old @devices, @devices)

  if @phase is :lobby { fail Refusal.wrong_phase }
  @phase = :mixed
  for edit it in @devices {
    it.room = none
    if it.role is :student(_) { it.role = :listener }
  }

  room_count = mixing.room_count(@devices, @part_count)
  plan = mixing.plan(@devices, room_count)
  for id, edit it in @devices {
    if it.is_online { it.room = @next_room + plan[id] }
  }

  @skipped_rooms += unused_rooms(@devices, @next_room, room_count)
  @next_room += room_count
  coverage.repair(edit @devices, Set(), @part_count)

  // No part has fewer experts than there are rooms, so there was a spare for every gap.
  proof lemmas.enough_experts_leave_no_gap(
    @devices,
    @part_count,
    @next_room - room_count,
    @next_room,
  )

  homes.give_to_all(edit @devices)
}

fn unused_rooms(devices: [Device], first: Room, count: Int) -> List<Room> {
  open = device.open_rooms(devices)
  List.filled_by(count, n => first + n).filter(room => not open.has(room))
}

// Closes a mixed room, and moves whoever is connected there to another.
pub fn Seating.merge(edit self, from: Room, into: Room, overdue: Overdue) {
  // **Merging.** It moves just the closed room's devices, and costs no other room an expert.
  claim if succeeds {
    merges(old @devices, @devices, from, into) and not is_open(@devices, from)
  } else {
    identical(self, old self)
  }

  claim every room: Room {
    every part: Part {
      if room != from and is_taught(old @devices, room, part) { is_taught(@devices, room, part) }
    }
  }

  // It's refused for the first reason that applies, and for no other.
  claim if old @phase is not :mixed {
    fails :wrong_phase
  } else if not is_open(old @devices, from) or not is_open(old @devices, into) {
    fails :no_room
  } else if from == into {
    fails :repeated
  } else if not is_responsive_room(old @devices, overdue, into) {
    fails :unheard
  } else {
    succeeds
  }

  if @phase is not :mixed { fail Refusal.wrong_phase }
  open = device.open_rooms(@devices)
  if not (open.has(from) and open.has(into)) { fail Refusal.no_room }
  if from == into { fail Refusal.repeated }
  if not liveness.has_responsive_device(@devices, overdue, into) { fail Refusal.unheard }
  for edit it in @devices {
    if it.room == from {
      it.room = if it.is_online { into } else { none }
    }
  }
}

// A study room is meant to have just one part, so it has no gaps.
pub fn Seating.gaps(self) -> List<Gap> {
  // **Gaps.** These are exactly the parts that mixed rooms lack, in order.
  claim if @phase is :mixed { lists_gaps(result, @devices, @part_count) } else { result.is_empty() }

  if @phase is :mixed { coverage.gaps(@devices, @part_count) } else { [] }
}

// ## Repairing

pub fn Seating.repair(edit self, overdue: Overdue) {
  // **Repairs.** Even if overdue devices have lost power, no room loses its only expert on a part,
  // no part loses its last student, and nobody is sent to a room that they've left empty. In mixed
  // rooms, each move fills a gap of its own, and every other gap that a spare could fill is filled.
  // A device that's away or overdue keeps its place.
  claim keeps_experts(old @devices, @devices)
  claim keeps_responsive_experts(old @devices, @devices, overdue)
  claim keeps_parts_staffed(old @devices, @devices, overdue)
  claim strands_nobody(old @devices, @devices, overdue)
  claim same_presence(old @devices, @devices)
  claim every id, it in old @devices {
    (it.is_online and not overdue.has(id)) or @devices[id] == it
  }

  claim if @phase is :mixed { moves_fill_gaps(old @devices, @devices, @part_count) }
  claim if @phase is :mixed { wastes_no_spare(@devices, overdue, @part_count) }

  match @phase {
    :lobby => {}
    :study => @repair_study_rooms(overdue)
    :mixed => coverage.repair(edit @devices, overdue, @part_count)
  }
}

// Sees that every part is being studied, and that nobody studies alone who needn't. It only moves
// students who aren't overdue, and never an expert.
fn Seating.repair_study_rooms(edit self, overdue: Overdue) {
  proved require @phase is :study
  claim @phase is :study and @devices.size == old @devices.size
  claim every id, it in old @devices {
    (it.is_studying() and not overdue.has(id)) or @devices[id] == it
  }

  claim keeps_parts_staffed(old @devices, @devices, overdue)
  claim strands_nobody(old @devices, @devices, overdue)

  for part in 0..@part_count {
    invariant overdue_rooms_stay_unresponsive(old @devices, @devices, overdue)

    if study.substitute_for(@devices, overdue, part) is some(id) {
      @send_to_study(id, part, overdue)
    }
  }

  for id in 0..@devices.size {
    :student(part) = @devices[id].role else continue
    if not @devices[id].is_online or overdue.has(id) or not study.is_alone(@devices, id) {
      continue
    }

    if study.room_with_space(@devices, overdue, id, part) is some(room) { @devices[id].room = room }
  }
}
