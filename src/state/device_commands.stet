// What each of a device's commands does to the state.
part of state

pub fn State.say(edit self, edit tx: Tx, session: Session, text: Str) {
  // **Saying.** A message is added to the room that its device is in, in that device's lesson.
  // It carries the names of those who are at the device now.
  claim if succeeds {
    @is_live(session)
      and @lessons.get(session.teacher) is some(lesson)
      and lesson.seating.devices.get(session.device) is some(it)
      and it.room is some(room)
      and (old @conversations).get(session.teacher) is some(before)
      and @conversations.get(session.teacher) is some(after)
      and appends(before, after, Set.of([room]), :device(session.device, it.group), text)
  }

  claim identical(@lessons, old @lessons)
  claim every other: Text {
    other == session.teacher
      or identical(@conversations.get(other), (old @conversations).get(other))
  }

  lesson = @lesson_for(session)
  sender = lesson.seating.devices[session.device]
  rooms = Set.of([sender.room else fail Refusal.wrong_phase])
  message = Message { speaker: :device(session.device, sender.group), text }
  wakeups.wake_for_message(edit tx, session.teacher, lesson.seating.devices, rooms)
  @conversations.at_to_edit(session.teacher).add(rooms, message)
}

pub fn State.declare_ready(edit self, edit tx: Tx, session: Session, part: Name) {
  // Pupils can only say that they themselves are ready.
  claim if succeeds {
    (old self).is_live(session) and only_device_changed(old self, self, session)
  }

  _ = @lesson_for(session)
  @edit_lesson(edit tx, session.teacher, lesson => lesson.declare_ready(session.device, part))
}

pub fn State.add_pupil(edit self, edit tx: Tx, session: Session, pupil: Name) {
  // **Adding.** The pupil is added to the session's own device, and no other changes.
  claim if succeeds {
    (old self).is_live(session)
      and @is_live(session)
      and only_device_changed(old self, self, session)
      and (old @lessons).get(session.teacher) is some(before)
      and @lessons.get(session.teacher) is some(after)
      and adds_pupil(before.seating.devices, after.seating.devices, session.device, pupil)
  }

  // It neither starts a repair nor delays one.
  claim identical(
    @lessons.get(session.teacher)?.repair_timer,
    (old @lessons).get(session.teacher)?.repair_timer,
  )

  _ = @lesson_for(session)
  @edit_lesson(edit tx, session.teacher, lesson => lesson.add_pupil(session.device, pupil))
}
