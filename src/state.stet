// The state that all connections share. A change runs on a draft, so one that's refused partway
// leaves the state as it was.
part state/teacher_commands

import codec
import shared_state { SharedState, Table, Tx, Visitor }
import ./conversations { Conversations, Message, appends }
import ./device { Audience, DeviceId, Group, Room }
import ./lesson { Lesson }
import ./liveness { LastHeard, Overdue }
import ./names { Name }
import ./playback { Playback }
import ./refusal { Refusal }
import ./rules { adds_pupil, avoids_overdue_rooms, keeps_parts, merges, only_device_differs }
import ./wakeups
import ./watch { Watch, is_next_batch }

pub shared port Shared = SharedState<State>

// A teacher has one lesson at a time, so lessons and conversations go by the teacher's name. What
// changes with every line is kept apart, so that a line doesn't copy its lesson.
pub type State {
  lessons: Table<Text, Lesson> = Table(),
  conversations: Table<Text, Conversations> = Table(),
  last_heard: LastHeard = LastHeard(),
  last_serial: Int = 0,
}
  // **Kept.** Between a lesson's opening and its end, only SAY and TELL change its conversations.
  claim every method except [visit_tables, open, end, say, tell] {
    identical(@conversations, old @conversations)
  }

// One connection's hold on a device.
pub data Session { serial: Int, teacher: Text, lesson_serial: Int, device: DeviceId, key: Text }

// Why a session lost its device: the lesson is over, the teacher removed the device, or a newer
// session has it.
pub type Dismissal = ended | removed | replaced

fn State.visit_tables(edit self, edit visitor: Visitor) {
  @lessons.visit(edit visitor)
  @conversations.visit_with_rows(edit visitor, Conversations.visit_tables)
  @last_heard.visit_tables(edit visitor)
}

pub fn new() -> SharedState<State> { shared_state.new(State {}, State.visit_tables) }

pub fn State.lesson(self, teacher: Str) -> read Lesson? { @lessons.get(teacher) }

// Every edit of a lesson goes through this or the next, so that whoever it concerns is woken.
fn State.edit_lesson<R: Owned>(
  edit self,
  edit tx: Tx,
  teacher: Str,
  make_edit: fn(edit Lesson) -> R fails Refusal,
) -> R {
  edit lesson = @lessons.get_to_edit(teacher) else fail Refusal.no_lesson
  edit_and_wake(edit tx, teacher, edit lesson, make_edit)
}

// The same, for an edit that goes by who is overdue now.
fn State.edit_with_overdue<R: Owned>(
  edit self,
  edit tx: Tx,
  teacher: Str,
  now: MonotonicTime,
  make_edit: fn(edit Lesson, Overdue) -> R fails Refusal,
) -> R {
  edit lesson = @lessons.get_to_edit(teacher) else fail Refusal.no_lesson
  overdue = @last_heard.overdue_in(lesson, now)
  edit_and_wake(edit tx, teacher, edit lesson, it => make_edit(edit it, overdue))
}

fn edit_and_wake<R: Owned>(
  edit tx: Tx,
  teacher: Str,
  edit lesson: Lesson,
  make_edit: fn(edit Lesson) -> R fails Refusal,
) -> R {
  before = lesson.seating.devices
  answer = make_edit(edit lesson)
  wakeups.wake_for_edit(edit tx, teacher, before, lesson.seating.devices)
  answer
}

fn State.new_serial(edit self) -> Int {
  @last_serial += 1
  @last_serial
}

fn new_secret() -> Text { codec.hex(Random.bytes(16)) }

// ## For devices

pub fn State.join(edit self, edit tx: Tx, code: Str, language: Name, pupils: [Name]) -> Session {
  // **Joining.** It takes the school's code, and the session holds the device that was added.
  claim if succeeds {
    @is_live(result)
      and only_device_changed(old self, self, result)
      and (old @lessons).get(result.teacher) is some(before)
      and result.device == before.seating.devices.size
      and @lessons.get(result.teacher) is some(after)
      and before.school_with_code(code) == after.seating.devices[result.device].group.school
  }

  for teacher in @lessons.keys() {
    school = @lessons.at(teacher).school_with_code(code) else continue
    (key, serial) = (new_secret(), @new_serial())
    group = Group { school, language, pupils }
    now = Clock.monotonic()
    device = @edit_with_overdue(edit tx, teacher, now, (lesson, overdue) => {
      lesson.join(group, key, serial, overdue, now)
    })

    return @start_session(teacher, device, key, serial)
  }

  fail Refusal.denied
}

pub fn State.resume(edit self, edit tx: Tx, key: Str) -> Session {
  // **Coming back.** It takes the device's own key, and the new session holds that device.
  claim if succeeds {
    @is_live(result)
      and only_device_changed(old self, self, result)
      and (old @lessons).get(result.teacher) is some(before)
      and before.key_of(result.device) == key
  }

  // If it had no room, it isn't put in one where everyone is overdue, unless all are like that.
  claim if succeeds {
    (old @lessons).get(result.teacher) is some(before)
      and @lessons.get(result.teacher) is some(after)
      and (before.seating.devices[result.device].room is not none
        or after.seating.devices[result.device].room is not some(room)
        or any Clock.monotonic() returned now {
          avoids_overdue_rooms(
            before.seating.devices,
            (old @last_heard).overdue_in(before, now),
            room,
          )
        })
  }

  for teacher in @lessons.keys() {
    device = @lessons.at(teacher).device_with_key(key) else continue
    serial = @new_serial()
    now = Clock.monotonic()
    @edit_with_overdue(edit tx, teacher, now, (lesson, overdue) => {
      lesson.resume(device, serial, overdue, now)
    })

    wakeups.wake_device(edit tx, teacher, device)  // An earlier session has to end.
    return @start_session(teacher, device, key, serial)
  }

  fail Refusal.denied
}

fn State.start_session(
  edit self,
  teacher: Str,
  device: DeviceId,
  key: Str,
  serial: Int,
) -> Session {
  lesson_serial = @lessons.at(teacher).serial
  @last_heard.note(lesson_serial, device, Clock.monotonic())
  Session { teacher, device, key, serial, lesson_serial }
}

// The session's lesson is still on, its device wasn't removed, and no newer session has it.
spec fn State.is_live(self, session: Session) -> Bool {
  @lessons.get(session.teacher) is some(lesson)
    and lesson.serial == session.lesson_serial
    and lesson.seating.devices.get(session.device)?.is_removed == false
    and lesson.is_held_by(session.device, session.serial)
}

// No other device has changed, in the session's lesson or in any other.
spec fn only_device_changed(before: State, after: State, session: Session) -> Bool {
  before.lessons.get(session.teacher) is some(was)
    and after.lessons.get(session.teacher) is some(now)
    and only_device_differs(was.seating.devices, now.seating.devices, session.device)
    and every other: Text {
      other == session.teacher or identical(after.lessons.get(other), before.lessons.get(other))
    }
}

// Fails if the session no longer holds its device.
pub fn State.lesson_for(self, session: Session) -> read Lesson fails Dismissal {
  claim succeeds == @is_live(session)
  claim if succeeds { identical(@lessons.get(session.teacher), some(result)) }

  lesson = @lessons.get(session.teacher) else fail Dismissal.ended
  if lesson.serial != session.lesson_serial { fail Dismissal.ended }
  if not lesson.seating.has_device(session.device) { fail Dismissal.removed }
  if not lesson.is_held_by(session.device, session.serial) { fail Dismissal.replaced }
  lesson
}

pub fn State.conversations_for(self, session: Session) -> read Conversations fails Dismissal {
  claim succeeds == @is_live(session)
  claim if succeeds { identical(@conversations.get(session.teacher), some(result)) }

  _ = @lesson_for(session)
  @conversations.at(session.teacher)
}

// Call this for each line from a device, since any line shows that it still has power.
pub fn State.hear_from(edit self, session: Session) {
  // An old connection can't vouch for a device.
  claim succeeds == (old self).is_live(session)
  claim identical(self, State { ..old self, last_heard: @last_heard })

  _ = @lesson_for(session)
  @last_heard.note(session.lesson_serial, session.device, Clock.monotonic())
}

pub fn State.say(edit self, edit tx: Tx, session: Session, text: Str) {
  // **Saying.** A message is added to the room that its device is in, in that device's lesson.
  // It carries the names of those who are at the device now.
  claim if succeeds {
    @is_live(session)
      and @lessons.get(session.teacher) is some(lesson)
      and lesson.seating.devices.get(session.device) is some(it)
      and it.room is some(room)
      and (old @conversations).get(session.teacher) is some(before)
      and @conversations.get(session.teacher) is some(after)
      and appends(before, after, Set.of([room]), :device(session.device, it.group), text)
  }

  claim identical(@lessons, old @lessons)
  claim every other: Text {
    other == session.teacher
      or identical(@conversations.get(other), (old @conversations).get(other))
  }

  lesson = @lesson_for(session)
  sender = lesson.seating.devices[session.device]
  rooms = Set.of([sender.room else fail Refusal.wrong_phase])
  message = Message { speaker: :device(session.device, sender.group), text }
  wakeups.wake_for_message(edit tx, session.teacher, lesson.seating.devices, rooms)
  @conversations.at_to_edit(session.teacher).add(rooms, message)
}

pub fn State.declare_ready(edit self, edit tx: Tx, session: Session, part: Name) {
  // Pupils can only say that they themselves are ready.
  claim if succeeds {
    (old self).is_live(session) and only_device_changed(old self, self, session)
  }

  _ = @lesson_for(session)
  @edit_lesson(edit tx, session.teacher, lesson => lesson.declare_ready(session.device, part))
}

pub fn State.add_pupil(edit self, edit tx: Tx, session: Session, pupil: Name) {
  // **Adding.** The pupil is added to the session's own device, and no other changes.
  claim if succeeds {
    (old self).is_live(session)
      and @is_live(session)
      and only_device_changed(old self, self, session)
      and (old @lessons).get(session.teacher) is some(before)
      and @lessons.get(session.teacher) is some(after)
      and adds_pupil(before.seating.devices, after.seating.devices, session.device, pupil)
  }

  // It neither starts a repair nor delays one.
  claim identical(
    @lessons.get(session.teacher)?.repair_timer,
    (old @lessons).get(session.teacher)?.repair_timer,
  )

  _ = @lesson_for(session)
  @edit_lesson(edit tx, session.teacher, lesson => lesson.add_pupil(session.device, pupil))
}

pub fn State.hang_up(edit self, edit tx: Tx, session: Session) {
  // **Leaving.** A session that was dismissed has no device to take with it.
  claim if (old self).is_live(session) {
    only_device_changed(old self, self, session)
      and @lessons.get(session.teacher) is some(lesson)
      and not lesson.seating.devices[session.device].is_online
  } else {
    identical(self, old self)
  }

  _ = @lesson_for(session) catch _ { return }
  @edit_lesson(
    edit tx,
    session.teacher,
    lesson => lesson.disconnect(session.device, Clock.monotonic()),
  ) catch _ {
    panic("the lesson was just found")
  }
}

// ## For repairs

// Returns the teachers whose lessons are due for a repair.
pub fn State.lessons_due(self, now: MonotonicTime) -> List<Text> {
  @lessons.keys_where((_, lesson) => lesson.repair_timer.is_due(now))
}

pub fn State.repair(edit self, edit tx: Tx, teacher: Str) {
  @edit_with_overdue(edit tx, teacher, Clock.monotonic(), (lesson, overdue) => {
    lesson.repair(overdue)
  }) catch :no_lesson {
    return  // The lesson has ended since it was due.
  }
}
