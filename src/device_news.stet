// What a device is told without asking. Its connection remembers what it has been told, and sends
// what's missing, so nothing queues up for a slow device and nobody waits for it.
import ./conversations { Conversations }
import ./device { DeviceId, Role, Room }
import ./lesson { Lesson }
import ./playback { Playback, batch_size, transcript }
import ./wording

// What can change in a device's HERE line. Pupils are only ever added, so a count is enough.
data Member { role: Role, pupil_count: Int }

pub type Told {
  room: Room? = none,
  members: Map<DeviceId, Member> = Map(),
  playback: Playback = Playback {},
}

pub fn Told.new() -> Told { Told {} }

// Returns the next batch of lines, which is empty once the device is up to date, and what the
// device will then have been told.
pub fn Told.catch_up(
  self,
  lesson: Lesson,
  conversations: Conversations,
  id: DeviceId,
) -> (Text, Told) {
  // **Hearing.** After the news of who is in its room, a device gets that room's messages and
  // nothing else. They start from the first if it has just entered, and otherwise from where the
  // last batch stopped. A batch only stops short of the latest message if it's full.
  spec lines = result.0
  spec told = result.1
  claim if lesson.seating.devices[id].room is some(room) {
    count = conversations.count(room)
    first = if @room == room { @playback.sent_count } else { 0 }
    past_count = if @room == room { @playback.past_count } else { count }
    end = told.playback.sent_count
    told.room == room
      and told.playback.past_count == past_count
      and first <= end <= max(count, first)
      and (end >= count or lines.size >= batch_size)
      and lines.bytes
        == @room_news(lesson, id, room, count).0.bytes
          + transcript(conversations, room, past_count, first, end)
  } else {
    lines.is_empty() and identical(told, self)
  }

  room = lesson.seating.devices[id].room else return ("", self)
  var (news, next) = @room_news(lesson, id, room, conversations.count(room))
  next.playback.add_messages(edit news, conversations, room)
  (news, next)
}

// Returns the ROOM, GONE and HERE lines. It's given no messages, and so can't send any.
fn Told.room_news(
  self,
  lesson: Lesson,
  id: DeviceId,
  room: Room,
  message_count: Int,
) -> (Text, Told) {
  claim if @room != room {
    result.0.bytes.starts_with("ROOM ".bytes + signed_decimal(room) + " ".bytes)
  }

  var lines = "", told = copy self
  if @room != room {
    told = Told { room, playback: Playback { past_count: message_count } }
    lines.add(room_line(lesson, id, room))
  }

  told.add_members(edit lines, lesson, room)
  (lines, told)
}

fn room_line(lesson: Lesson, id: DeviceId, room: Room) -> Text {
  if lesson.seating.phase is :mixed { return "ROOM {room} mixed\n" }
  part = lesson.seating.devices[id].part() else panic("everyone in a study room has a part")
  "ROOM {room} study {lesson.parts[part]}\n"
}

fn Told.add_members(edit self, edit lines: Text, lesson: Lesson, room: Room) {
  devices = lesson.seating.devices
  for id in @members.keys().sorted() {
    if devices[id].is_in(room) { continue }
    @members.swap_remove(id)
    lines.add("GONE {wording.device_number(id)}\n")
  }

  for id, it in devices {
    if lines.size >= batch_size { return }
    if not it.is_in(room) { continue }
    member = Member { role: it.role, pupil_count: it.group.pupils.size }
    if @members.get(id) == member { continue }
    @members[id] = member
    role = wording.role(it.role, lesson.parts)
    lines.add("HERE {wording.who(id, it.group)} {it.group.language} {role}\n")
  }
}
