// The state that all connections share. A change runs on a draft, so one that's refused partway
// leaves the state as it was.
import shared_state { SharedState, Table, Visitor }
import ./lesson { Lesson }
import ./names { Name }
import ./refusal { Refusal }

pub shared port Shared = SharedState<State>

// A teacher has one lesson at a time, so lessons go by the teacher's name.
pub type State { lessons: Table<Text, Lesson> = Table() }

fn State.visit_tables(edit self, edit visitor: Visitor) { @lessons.visit(edit visitor) }

pub fn new() -> SharedState<State> { shared_state.new(State {}, State.visit_tables) }

pub fn State.open(edit self, teacher: Str, parts: [Name]) {
  if @lessons.has(teacher) { fail Refusal.lesson_open }
  @lessons.put(teacher, Lesson(parts))
}
