// How a connection gets a device, keeps it and loses it.
part of state

// One connection's hold on a device.
pub data Session { serial: Int, teacher: Text, lesson_serial: Int, device: DeviceId, key: Text }

// Why a session lost its device: the lesson is over, the teacher removed the device, or a newer
// session has it.
pub type Dismissal = ended | removed | replaced

// The session's lesson is still on, its device wasn't removed, and no newer session has it.
spec fn State.is_live(self, session: Session) -> Bool {
  @lessons.get(session.teacher) is some(lesson)
    and lesson.serial == session.lesson_serial
    and lesson.seating.devices.get(session.device)?.is_removed == false
    and lesson.is_held_by(session.device, session.serial)
}

// No other device has changed, in the session's lesson or in any other.
spec fn only_device_changed(before: State, after: State, session: Session) -> Bool {
  before.lessons.get(session.teacher) is some(was)
    and after.lessons.get(session.teacher) is some(now)
    and only_device_differs(was.seating.devices, now.seating.devices, session.device)
    and every other: Text {
      other == session.teacher or identical(after.lessons.get(other), before.lessons.get(other))
    }
}

pub fn State.join(edit self, edit tx: Tx, code: Str, language: Name, pupils: [Name]) -> Session {
  // **Joining.** It takes the school's code, and the session holds the device that was added.
  claim if succeeds {
    @is_live(result)
      and only_device_changed(old self, self, result)
      and (old @lessons).get(result.teacher) is some(before)
      and result.device == before.seating.devices.size
      and @lessons.get(result.teacher) is some(after)
      and before.school_with_code(code) == after.seating.devices[result.device].group.school
  }

  for teacher in @lessons.keys() {
    school = @lessons.at(teacher).school_with_code(code) else continue
    (key, serial) = (new_secret(), @new_serial())
    group = Group { school, language, pupils }
    now = Clock.monotonic()
    device = @edit_with_overdue(edit tx, teacher, now, (lesson, overdue) => {
      lesson.join(group, key, serial, overdue, now)
    })

    return @start_session(teacher, device, key, serial)
  }

  fail Refusal.denied
}

pub fn State.resume(edit self, edit tx: Tx, key: Str) -> Session {
  // **Coming back.** It takes the device's own key, and the new session holds that device.
  claim if succeeds {
    @is_live(result)
      and only_device_changed(old self, self, result)
      and (old @lessons).get(result.teacher) is some(before)
      and before.key_of(result.device) == key
  }

  // If it had no room, it isn't put in one where everyone is overdue, unless all are like that.
  claim if succeeds {
    (old @lessons).get(result.teacher) is some(before)
      and @lessons.get(result.teacher) is some(after)
      and (before.seating.devices[result.device].room is not none
        or after.seating.devices[result.device].room is not some(room)
        or any Clock.monotonic() returned now {
          avoids_overdue_rooms(
            before.seating.devices,
            (old @last_heard).overdue_in(before, now),
            room,
          )
        })
  }

  for teacher in @lessons.keys() {
    device = @lessons.at(teacher).device_with_key(key) else continue
    serial = @new_serial()
    now = Clock.monotonic()
    @edit_with_overdue(edit tx, teacher, now, (lesson, overdue) => {
      lesson.resume(device, serial, overdue, now)
    })

    wakeups.wake_device(edit tx, teacher, device)  // An earlier session has to end.
    return @start_session(teacher, device, key, serial)
  }

  fail Refusal.denied
}

fn State.start_session(
  edit self,
  teacher: Str,
  device: DeviceId,
  key: Str,
  serial: Int,
) -> Session {
  lesson_serial = @lessons.at(teacher).serial
  @last_heard.note(lesson_serial, device, Clock.monotonic())
  Session { teacher, device, key, serial, lesson_serial }
}

// Fails if the session no longer holds its device.
pub fn State.lesson_for(self, session: Session) -> read Lesson fails Dismissal {
  claim succeeds == @is_live(session)
  claim if succeeds { identical(@lessons.get(session.teacher), some(result)) }

  lesson = @lessons.get(session.teacher) else fail Dismissal.ended
  if lesson.serial != session.lesson_serial { fail Dismissal.ended }
  if not lesson.seating.has_device(session.device) { fail Dismissal.removed }
  if not lesson.is_held_by(session.device, session.serial) { fail Dismissal.replaced }
  lesson
}

pub fn State.conversations_for(self, session: Session) -> read Conversations fails Dismissal {
  claim succeeds == @is_live(session)
  claim if succeeds { identical(@conversations.get(session.teacher), some(result)) }

  _ = @lesson_for(session)
  @conversations.at(session.teacher)
}

// Call this for each line from a device, since any line shows that it still has power.
pub fn State.hear_from(edit self, session: Session) {
  // An old connection can't vouch for a device.
  claim succeeds == (old self).is_live(session)
  claim identical(self, State { ..old self, last_heard: @last_heard })

  _ = @lesson_for(session)
  @last_heard.note(session.lesson_serial, session.device, Clock.monotonic())
}

pub fn State.hang_up(edit self, edit tx: Tx, session: Session) {
  // **Leaving.** A session that was dismissed has no device to take with it.
  claim if (old self).is_live(session) {
    only_device_changed(old self, self, session)
      and @lessons.get(session.teacher) is some(lesson)
      and not lesson.seating.devices[session.device].is_online
  } else {
    identical(self, old self)
  }

  _ = @lesson_for(session) catch _ { return }
  @edit_lesson(
    edit tx,
    session.teacher,
    lesson => lesson.disconnect(session.device, Clock.monotonic()),
  ) catch _ {
    panic("the lesson was just found")
  }
}
