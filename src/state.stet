// The state that all connections share. A change runs on a draft, so one that's refused partway
// leaves the state as it was.
import codec
import shared_state { SharedState, Table, Tx, Visitor }
import tasks
import ./device { DeviceId, Group }
import ./lesson { Lesson }
import ./names { Name }
import ./refusal { Refusal }

const news = tasks.Notify.new()

pub shared port Shared = SharedState<State>

// A teacher has one lesson at a time, so lessons go by the teacher's name.
pub type State { lessons: Table<Text, Lesson> = Table() }

// One connection's hold on a device.
pub data Session { teacher: Text, device: DeviceId }

fn State.visit_tables(edit self, edit visitor: Visitor) { @lessons.visit(edit visitor) }

pub fn new() -> SharedState<State> { shared_state.new(State {}, State.visit_tables) }

// This is woken when there may be something to tell the teacher.
pub fn teacher_news(teacher: Str) -> tasks.Notify { news.derive_from_text(teacher) }

pub fn State.lesson(self, teacher: Str) -> read Lesson? { @lessons.get(teacher) }

// Every edit of a lesson goes through here, so that whoever it concerns is woken.
fn State.edit_lesson<R: Owned>(
  edit self,
  edit tx: Tx,
  teacher: Str,
  make_edit: fn(edit Lesson) -> R fails Refusal,
) -> R {
  edit lesson = @lessons.get_to_edit(teacher) else fail Refusal.no_lesson
  tx.wake_all(teacher_news(teacher))
  make_edit(edit lesson)
}

fn new_secret() -> Text { codec.hex(Random.bytes(16)) }

// ## For teachers

pub fn State.open(edit self, edit tx: Tx, teacher: Str, parts: [Name]) {
  if @lessons.has(teacher) { fail Refusal.lesson_open }
  @lessons.put(teacher, Lesson(parts))
  tx.wake_all(teacher_news(teacher))
}

// Returns the school's code.
pub fn State.link(edit self, edit tx: Tx, teacher: Str, school: Name) -> Text {
  @edit_lesson(edit tx, teacher, lesson => lesson.link(school, new_secret()))
}

// ## For devices

pub fn State.join(edit self, edit tx: Tx, code: Str, language: Name, pupils: [Name]) -> Session {
  for teacher in @lessons.keys() {
    school = @lessons.at(teacher).school_with_code(code) else continue
    group = Group { school, language, pupils }
    return Session { teacher, device: @edit_lesson(edit tx, teacher, lesson => lesson.join(group)) }
  }

  fail Refusal.denied
}

pub fn State.hang_up(edit self, edit tx: Tx, session: Session) {
  @edit_lesson(
    edit tx,
    session.teacher,
    lesson => lesson.seating.disconnect(session.device),
  ) catch _ {
    panic("a lesson is never removed")
  }
}
