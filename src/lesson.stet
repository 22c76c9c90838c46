// One teacher's lesson.
import ./names { Name }
import ./refusal { Refusal }

const max_parts = 16

pub type Lesson { pub readonly parts: List<Name> }

pub fn Lesson.new(take parts: List<Name>) -> Lesson {
  if parts.size > max_parts { fail Refusal.too_many }
  Lesson { parts }
}
