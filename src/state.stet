// The state that all connections share. A change runs on a draft, so one that's refused partway
// leaves the state as it was.
part state/sessions, state/teacher_commands, state/device_commands

import codec
import shared_state { SharedState, Table, Tx, Visitor }
import ./conversations { Conversations, Message, appends }
import ./device { Audience, DeviceId, Group, Room }
import ./lesson { Lesson }
import ./liveness { LastHeard, Overdue }
import ./names { Name }
import ./playback { Playback }
import ./refusal { Refusal }
import ./rules { adds_pupil, avoids_overdue_rooms, keeps_parts, merges, only_device_differs }
import ./wakeups
import ./watch { Watch, is_next_batch }

pub shared port Shared = SharedState<State>

// A teacher has one lesson at a time, so lessons and conversations go by the teacher's name. What
// changes with every line is kept apart, so that a line doesn't copy its lesson.
pub type State {
  lessons: Table<Text, Lesson> = Table(),
  conversations: Table<Text, Conversations> = Table(),
  last_heard: LastHeard = LastHeard(),
  last_serial: Int = 0,
}
  // **Kept.** Between a lesson's opening and its end, only SAY and TELL change its conversations.
  claim every method except [visit_tables, open, end, say, tell] {
    identical(@conversations, old @conversations)
  }

fn State.visit_tables(edit self, edit visitor: Visitor) {
  @lessons.visit(edit visitor)
  @conversations.visit_with_rows(edit visitor, Conversations.visit_tables)
  @last_heard.visit_tables(edit visitor)
}

pub fn new() -> SharedState<State> { shared_state.new(State {}, State.visit_tables) }

pub fn State.lesson(self, teacher: Str) -> read Lesson? { @lessons.get(teacher) }

// Every edit of a lesson goes through this or the next, so that whoever it concerns is woken.
fn State.edit_lesson<R: Owned>(
  edit self,
  edit tx: Tx,
  teacher: Str,
  make_edit: fn(edit Lesson) -> R fails Refusal,
) -> R {
  edit lesson = @lessons.get_to_edit(teacher) else fail Refusal.no_lesson
  edit_and_wake(edit tx, teacher, edit lesson, make_edit)
}

// The same, for an edit that goes by who is overdue now.
fn State.edit_with_overdue<R: Owned>(
  edit self,
  edit tx: Tx,
  teacher: Str,
  now: MonotonicTime,
  make_edit: fn(edit Lesson, Overdue) -> R fails Refusal,
) -> R {
  edit lesson = @lessons.get_to_edit(teacher) else fail Refusal.no_lesson
  overdue = @last_heard.overdue_in(lesson, now)
  edit_and_wake(edit tx, teacher, edit lesson, it => make_edit(edit it, overdue))
}

fn edit_and_wake<R: Owned>(
  edit tx: Tx,
  teacher: Str,
  edit lesson: Lesson,
  make_edit: fn(edit Lesson) -> R fails Refusal,
) -> R {
  before = lesson.seating.devices
  answer = make_edit(edit lesson)
  wakeups.wake_for_edit(edit tx, teacher, before, lesson.seating.devices)
  answer
}

fn State.new_serial(edit self) -> Int {
  @last_serial += 1
  @last_serial
}

fn new_secret() -> Text { codec.hex(Random.bytes(16)) }

// ## For repairs

// Returns the teachers whose lessons are due for a repair.
pub fn State.lessons_due(self, now: MonotonicTime) -> List<Text> {
  @lessons.keys_where((_, lesson) => lesson.repair_timer.is_due(now))
}

pub fn State.repair(edit self, edit tx: Tx, teacher: Str) {
  @edit_with_overdue(edit tx, teacher, Clock.monotonic(), (lesson, overdue) => {
    lesson.repair(overdue)
  }) catch :no_lesson {
    return  // The lesson has ended since it was due.
  }
}
