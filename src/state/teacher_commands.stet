// What each of a teacher's commands does to the state.
part of state

pub fn State.open(edit self, edit tx: Tx, teacher: Str, parts: [Name]) {
  // It can't wipe the conversations of a lesson that's on.
  claim every other: Text {
    not (old @lessons).has(other)
      or identical(@conversations.get(other), (old @conversations).get(other))
  }

  if @lessons.has(teacher) { fail Refusal.lesson_open }
  serial = @new_serial()
  @lessons.put(teacher, Lesson(serial, parts))
  @conversations.put(teacher, Conversations())
  wakeups.wake_teacher(edit tx, teacher)
}

// Returns the school's code.
pub fn State.link(edit self, edit tx: Tx, teacher: Str, school: Name) -> Text {
  @edit_lesson(edit tx, teacher, lesson => lesson.link(school, new_secret()))
}

// Returns the school's new code.
pub fn State.relink(edit self, edit tx: Tx, teacher: Str, school: Name) -> Text {
  code = new_secret()
  @edit_lesson(edit tx, teacher, lesson => lesson.relink(school, code))
  code
}

pub fn State.key_of(self, teacher: Str, device: DeviceId) -> Text {
  (@lessons.get(teacher) else fail Refusal.no_lesson).key_of(device)
}

pub fn State.start_study(edit self, edit tx: Tx, teacher: Str) {
  @edit_lesson(edit tx, teacher, lesson => lesson.start_study())
}

pub fn State.mix(edit self, edit tx: Tx, teacher: Str, is_forced: Bool) {
  // **Mixing.** Unless the teacher insists, nobody loses their part, whether they're here or away.
  claim if succeeds and not is_forced {
    (old @lessons).get(teacher) is some(before)
      and @lessons.get(teacher) is some(after)
      and keeps_parts(before.seating.devices, after.seating.devices)
  }

  // Nor do the new rooms count on an expert who is overdue.
  claim if succeeds and not is_forced {
    @lessons.get(teacher) is some(after)
      and any Clock.monotonic() returned now {
        every id, it in after.seating.devices {
          if it.is_online and it.role is :expert(_) { @last_heard.is_responsive(after, id, now) }
        }
      }
  }

  // Once study has begun, a teacher who insists is never refused.
  claim if is_forced {
    succeeds == ((old @lessons).get(teacher) is some(before) and before.seating.phase is not :lobby)
  }

  now = Clock.monotonic()
  @edit_with_overdue(edit tx, teacher, now, (lesson, overdue) => lesson.mix(is_forced, overdue))
}

// Returns a connection's new watch, which is none if it asked for no room.
pub fn State.watch(self, teacher: Str, wanted: Room?) -> Watch? {
  // A watch starts from the room's first message, and all that has been said so far is the past.
  claim if succeeds { result?.room == wanted }
  claim if succeeds and result is some(it) {
    @lessons.get(teacher)?.serial == it.lesson_serial
      and it.playback.sent_count == 0
      and @conversations.get(teacher)?.count(it.room) == it.playback.past_count
  }

  lesson = @lessons.get(teacher) else fail Refusal.no_lesson
  room = try wanted
  if not lesson.seating.has_had(room) { fail Refusal.no_room }
  past_count = @conversations.at(teacher).count(room)
  Watch { lesson_serial: lesson.serial, room, playback: Playback { past_count } }
}

// Returns the next batch of messages, and the watch to go on with.
pub fn State.watched_messages(self, teacher: Str, watching: Watch?) -> (Text, Watch?) {
  // **Watching.** A teacher hears the watched room of their own lesson, until that lesson ends.
  claim if watching is some(before)
      and @lessons.get(teacher) is some(lesson)
      and lesson.serial == before.lesson_serial {
    result.1 is some(after)
      and @conversations.get(teacher) is some(said)
      and is_next_batch(result.0, before, after, said)
  } else {
    result.0.is_empty() and result.1 is none
  }

  if watching is some(it)
      and @lessons.get(teacher) is some(lesson)
      and lesson.serial == it.lesson_serial {
    (lines, next) = it.catch_up(@conversations.at(teacher))
    return (lines, next)
  }

  ("", none)
}

pub fn State.tell(edit self, edit tx: Tx, teacher: Str, audience: Audience, text: Str) {
  // **Telling.** A message is added once to each room that it's for, in the teacher's own lesson.
  claim if succeeds {
    @lessons.get(teacher) is some(lesson)
      and (old @conversations).get(teacher) is some(before)
      and @conversations.get(teacher) is some(after)
      and appends(before, after, lesson.seating.rooms_for(audience), :teacher, text)
  }

  claim identical(@lessons, old @lessons)
  claim every other: Text {
    other == teacher or identical(@conversations.get(other), (old @conversations).get(other))
  }

  lesson = @lessons.get(teacher) else fail Refusal.no_lesson
  rooms = lesson.seating.rooms_for(audience)
  wakeups.wake_for_message(edit tx, teacher, lesson.seating.devices, rooms)
  @conversations.at_to_edit(teacher).add(rooms, Message { speaker: :teacher, text })
}

pub fn State.merge(edit self, edit tx: Tx, teacher: Str, from: Room, into: Room) {
  // Nobody is sent to a room where everyone is overdue.
  claim if succeeds {
    (old @lessons).get(teacher) is some(before)
      and @lessons.get(teacher) is some(after)
      and merges(before.seating.devices, after.seating.devices, from, into)
      and any Clock.monotonic() returned now {
        any id, it in before.seating.devices {
          it.is_online and it.room == into and @last_heard.is_responsive(before, id, now)
        }
      }
  }

  now = Clock.monotonic()
  @edit_with_overdue(edit tx, teacher, now, (lesson, overdue) => {
    lesson.merge(from, into, overdue, now)
  })
}

pub fn State.remove(edit self, edit tx: Tx, teacher: Str, device: DeviceId) {
  // **Removing.** Any device that's still in the lesson can be, and then no session holds it.
  claim succeeds == ((old @lessons).get(teacher)?.seating.devices.get(device)?.is_removed == false)
  claim if succeeds {
    @lessons.get(teacher) is some(lesson) and lesson.seating.devices[device].is_removed
  }

  claim every session: Session {
    if session.teacher == teacher and session.device == device { not @is_live(session) }
  }

  @edit_lesson(edit tx, teacher, lesson => lesson.remove(device, Clock.monotonic()))
  wakeups.wake_device(edit tx, teacher, device)  // Its session has to end.
}

pub fn State.end(edit self, edit tx: Tx, teacher: Str) {
  claim every other: Text {
    other == teacher or identical(@conversations.get(other), (old @conversations).get(other))
  }

  lesson = @lessons.get(teacher) else fail Refusal.no_lesson
  for id in 0..lesson.seating.devices.size { wakeups.wake_device(edit tx, teacher, id) }

  wakeups.wake_teacher(edit tx, teacher)
  @last_heard.forget(lesson)
  @lessons.remove(teacher)
  @conversations.remove(teacher)
}
