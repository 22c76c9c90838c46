import ./conversations { Message }
import ./samples { group }

fn message_from(lesson: Lesson, id: DeviceId, text: Str) -> Message {
  Message { speaker: :device(id, lesson.seating.devices[id].group), text }
}

test "news that takes many batches has every member, and then every message, once and in order" {
  var lesson = Lesson(1, ["roots", "leaves"]), conversations = Conversations()
  for id in 0..100 {
    pupils = List.filled_by(8, n => "{id}.{n}".pad_end(64, '-')).join(" ")
    _ = lesson.join(group("oak", pupils), "key", 1, overdue: Set(), now: Clock.monotonic())
  }

  // With just one expert, everyone is mixed into one room.
  lesson.start_study()
  lesson.declare_ready(0, lesson.parts[lesson.seating.devices[0].part() else panic("no part")])
  lesson.mix(is_forced: true, overdue: Set())
  room = lesson.seating.devices[0].room else panic("no room")
  for id in 0..100 {
    conversations.add(Set.of([room]), message_from(lesson, id, "hello"))
  }

  // Someone speaks after each of the first two batches, while the device is still behind.
  var told = Told(), heard = List<Text>()
  for turn in 0..20 {
    (lines, now_told) = told.catch_up(lesson, conversations, 0)
    expect lines.size < batch_size + 1000
    heard.extend(lines.lines().map(line => line.words().list()[..2].join(" ")))
    told = now_told
    if turn < 2 {
      conversations.add(Set.of([room]), message_from(lesson, turn, "again"))
    }
  }

  members = List.filled_by(100, id => "HERE {id + 1}")
  past = List.filled_by(100, id => "PAST {id + 1}")
  expect heard == ["ROOM {room}"] + members + past + ["SAID 1", "SAID 2"]
}
