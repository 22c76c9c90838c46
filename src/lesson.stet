// One teacher's lesson: its parts, its schools, and who may join it.
import ./device { Device, DeviceId, Group, Room }
import ./liveness { Overdue }
import ./names { Name }
import ./refusal { Refusal }
import ./repair_timer { RepairTimer }
import ./rules { is_taken, seats_each_pupil_once }
import ./seating { Seating }

const max_parts = 16
const max_schools = 20
const max_devices_per_school = 100
const max_pupils_per_device = 8

// A school's pupils join with its code.
data School { name: Name, code: Text }

// A device comes back with its key. It belongs to the latest session that gave that key, since
// after a power cut the old connection may still look open.
data Access { key: Text, session_serial: Int }

pub type Lesson {
  pub readonly serial: Int,  // This tells it from the same teacher's other lessons.
  pub readonly parts: List<Name>,
  pub readonly seating: Seating,
  pub readonly repair_timer: RepairTimer = RepairTimer(),
  schools: List<School> = [],
  access: List<Frozen<Access>> = [],  // Each device has one.
}
  claim @parts.size == @seating.part_count and @access.size == @seating.devices.size
  claim every method { @serial == old @serial and @parts == old @parts }

  // **Once.** No pupil is ever on two devices, or twice on one.
  claim seats_each_pupil_once(@seating.devices)

  // **Timing.** Only coming, going, a removal or a merge starts a repair, or puts one off.
  claim every method except [join, resume, disconnect, remove, merge, schedule_repair, repair] {
    identical(@repair_timer, old @repair_timer)
  }

pub fn Lesson.new(serial: Int, take parts: List<Name>) -> Lesson {
  if parts.size > max_parts { fail Refusal.too_many }
  Lesson { serial, seating: Seating(parts.size), parts }
}

// Returns the school's code, which is `new_code` unless the school is linked already.
pub fn Lesson.link(edit self, name: Name, new_code: Str) -> Text {
  if @schools.first_where(school => names.are_same(school.name, name)) is some(school) {
    return school.code
  }

  if @schools.size >= max_schools { fail Refusal.too_many }
  @schools.push(School { name, code: new_code })
  new_code
}

pub fn Lesson.relink(edit self, name: Name, new_code: Str) {
  // **Relinking.** That school's code is replaced, and no other code, key or place changes.
  claim identical(self, Lesson { ..old self, schools: @schools })
  claim @schools.size == old @schools.size
  claim if succeeds {
    any at, was in old @schools {
      names.are_same(was.name, name)
        and @schools[at] == School { name: was.name, code: new_code }
        and every other, it in old @schools { other == at or @schools[other] == it }
    }
  }

  at = @schools.find_where(school => names.are_same(school.name, name)) else fail Refusal.no_school
  @schools[at].code = new_code
}

pub fn Lesson.school_with_code(self, code: Str) -> Name? {
  claim if result is some(name) { @schools.has(School { name, code }) }

  @schools.first_where(school => school.code == code)?.name
}

pub fn Lesson.join(
  edit self,
  take group: Group,
  key: Str,
  session_serial: Int,
  overdue: Overdue,
  now: MonotonicTime,
) -> DeviceId {
  schoolmates = @devices_of(group.school)
  if schoolmates.size >= max_devices_per_school or group.pupils.size > max_pupils_per_device {
    fail Refusal.too_many
  }

  @check_names_free(group.school, group.pupils)
  @schedule_repair(now)
  @access.push(Frozen.of(Access { key, session_serial }))
  @seating.join(group, overdue)
}

pub fn Lesson.add_pupil(edit self, id: DeviceId, pupil: Name) {
  require @seating.has_device(id)

  // **Refusals.** It gives the first reason that applies, has no others, and changes nothing.
  spec was = (old @seating.devices)[id]
  claim if was.group.pupils.size >= 8 {
    fails :too_many
  } else if is_taken(old @seating.devices, was.group.school, pupil) {
    fails :name_taken
  } else if was.role is :expert(_) {
    fails :not_studied
  } else {
    succeeds
  }

  claim if fails { identical(self, old self) }

  group = @seating.devices[id].group
  if group.pupils.size >= max_pupils_per_device { fail Refusal.too_many }
  @check_names_free(group.school, [pupil])
  @seating.add_pupil(id, pupil)
}

fn Lesson.devices_of(self, school: Name) -> List<Device> {
  @seating.devices.filter(it => it.group.school == school and not it.is_removed)
}

// A pupil on two devices could be in two rooms, and away from those they share one with.
fn Lesson.check_names_free(self, school: Name, newcomers: [Name]) {
  claim if names.has_repeat(newcomers)
      or any name in newcomers { is_taken(@seating.devices, school, name) } {
    fails :name_taken
  } else {
    succeeds
  }

  is_any_taken = @devices_of(school).any(it => names.overlap(newcomers, it.group.pupils))
  if is_any_taken or names.has_repeat(newcomers) { fail Refusal.name_taken }
}

pub fn Lesson.key_of(self, id: DeviceId) -> Text {
  if not @seating.has_device(id) { fail Refusal.no_device }
  @access[id].key
}

pub fn Lesson.device_with_key(self, key: Str) -> DeviceId? {
  claim if result is some(id) { @seating.devices.get(id)?.is_removed == false }

  id = try @access.find_where(access => access.key == key)
  if @seating.has_device(id) { id } else { none }
}

pub fn Lesson.resume(
  edit self,
  id: DeviceId,
  session_serial: Int,
  overdue: Overdue,
  now: MonotonicTime,
) {
  require @seating.has_device(id)

  // A device that only replaces its connection hasn't come or gone.
  if not @seating.devices[id].is_online { @schedule_repair(now) }
  @access[id].edit_value(access => { access.session_serial = session_serial })
  @seating.reconnect(id, overdue)
}

pub fn Lesson.disconnect(edit self, id: DeviceId, now: MonotonicTime) {
  @seating.disconnect(id)
  @schedule_repair(now)
}

pub fn Lesson.remove(edit self, id: DeviceId, now: MonotonicTime) {
  if not @seating.has_device(id) { fail Refusal.no_device }
  @seating.remove(id)
  @schedule_repair(now)
}

pub fn Lesson.is_held_by(self, id: DeviceId, session_serial: Int) -> Bool {
  @access[id].session_serial == session_serial
}

pub fn Lesson.start_study(edit self) { @seating.start_study() }

pub fn Lesson.declare_ready(edit self, id: DeviceId, part_name: Name) {
  part = @parts.find_where(it => names.are_same(it, part_name)) else fail Refusal.not_studied
  @seating.declare_ready(id, part)
}

// Whoever is still studying can never be an expert after this, and an expert who is overdue may
// have lost power. So in either case the teacher has to mean it.
pub fn Lesson.mix(edit self, is_forced: Bool, overdue: Overdue) {
  // **Refusals.** It gives the first reason that applies, has no others, and changes nothing.
  claim if old @seating.phase is :lobby {
    fails :wrong_phase
  } else if is_forced {
    succeeds
  } else if any it in old @seating.devices { it.role is :student(_) and it.is_online } {
    fails :not_ready
  } else if any it in old @seating.devices { it.role is :student(_) } {
    fails :student_away
  } else if any id, it in old @seating.devices { it.role is :expert(_) and overdue.has(id) } {
    fails :unheard
  } else {
    succeeds
  }

  claim if fails { identical(self, old self) }

  if not is_forced { check_ready_to_mix(@seating.devices, overdue) }
  @seating.mix()
}

fn check_ready_to_mix(devices: [Device], overdue: Overdue) {
  if devices.any(it => it.is_studying()) { fail Refusal.not_ready }
  if devices.any(it => not it.is_online and it.role is :student(_)) { fail Refusal.student_away }
  if overdue.any(id => devices[id].role is :expert(_)) { fail Refusal.unheard }
}

pub fn Lesson.merge(edit self, from: Room, into: Room, overdue: Overdue, now: MonotonicTime) {
  @seating.merge(from, into, overdue)
  @schedule_repair(now)
}

// This alone starts a repair's timer. A device that goes may leave a gap, and one that comes, or a
// merge, may make a spare. A removal or a merge counts even if it's only of devices that are away,
// so that a repair waits for a teacher who is still stepping in.
fn Lesson.schedule_repair(edit self, now: MonotonicTime) { @repair_timer.disturb(now) }

pub fn Lesson.repair(edit self, overdue: Overdue) {
  @seating.repair(overdue)

  // An overdue device may only be late, and then a move that it held up can go ahead.
  may_need_moves = @seating.phase is :study or not @seating.gaps().is_empty()
  @repair_timer.restart(is_unfinished: may_need_moves and not overdue.is_empty())
}
