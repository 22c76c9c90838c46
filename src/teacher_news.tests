import ./samples { group }

// The one device was mixed without being ready, so its room lacks every part.
fn mixed_lesson(serial: Int, parts: [Name]) -> Lesson {
  var lesson = Lesson(serial, parts)
  _ = lesson.join(group("oak"), "key", 1, overdue: Set(), now: Clock.monotonic())
  lesson.start_study()
  lesson.mix(is_forced: true, overdue: Set())
  lesson
}

test "the GAPS line gathers each room's parts" {
  gaps = [Gap { room: 9, part: 0 }, Gap { room: 9, part: 2 }, Gap { room: 10, part: 1 }]
  expect gaps_line(gaps, ["roots", "leaves", "stem"]) == "GAPS 9:roots,stem 10:leaves\n"
}

test "a teacher who missed the end of one lesson is told all of the next, however alike they are" {
  first = view_of(mixed_lesson(1, ["roots", "leaves"]))
  second = view_of(mixed_lesson(2, ["seeds", "fruit"]))
  expect between(first, first) == ""
  expect between(first, second).lines() == [
    "ENDED",
    "LESSON mixed seeds,fruit",
    "DEVICE 1 oak ann en listener 2 online",
    "GAPS 2:seeds,fruit",
  ]
}
