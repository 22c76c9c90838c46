import ./samples { group, name }

fn empty_lesson() -> Lesson {
  Lesson(1, ["roots", "leaves"]) catch _ { panic("two parts fit") }
}

fn Lesson.join_from(edit self, school: Str, pupils: Str) -> DeviceId {
  @join(group(school, pupils), "key", 1, overdue: Set(), now: Clock.monotonic())
}

test "a lesson has up to 20 schools" {
  var lesson = empty_lesson()
  for n in 0..20 {
    expect lesson.link(name("school{n}"), "code{n}") == "code{n}"
  }

  expect lesson.link("oak", "new") fails :too_many
  expect lesson.link("school3", "new") == "code3"
}

test "a device has up to 8 pupils, and a full school doesn't keep another out" {
  var lesson = empty_lesson()
  expect lesson.join_from("oak", "a b c d e f g h i") fails :too_many
  expect lesson.join_from("oak", "a b c d e f g h") == 0
  for n in 1..100 { expect lesson.join_from("oak", "pupil{n}") == n }

  expect lesson.join_from("oak", "zed") fails :too_many
  expect lesson.join_from("elm", "zed") == 100
}

test "a pupil can be added in a school that has no place for another device" {
  var lesson = empty_lesson()
  for n in 0..100 { _ = lesson.join_from("oak", "pupil{n}") }

  lesson.add_pupil(99, "zed")
  expect lesson.seating.devices[99].group.pupils == ["pupil99", "zed"]
}
