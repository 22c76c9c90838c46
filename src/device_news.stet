// What a device is told without asking. Its connection remembers what it has been told, and sends
// what's missing, so nothing queues up for a slow device and nobody waits for it.
import ./conversations { Conversations }
import ./device { DeviceId, Role, Room }
import ./lesson { Lesson }
import ./wording

// Long news goes out in batches of about this many bytes, and commands are read between them.
const batch_size = 16 << 10

pub type Told {
  room: Room? = none,
  members: Map<DeviceId, Role> = Map(),
  message_count: Int = 0,
  past_count: Int = 0,  // How many of the room's messages came before this device did.
}

pub fn Told.new() -> Told { Told {} }

// Returns the next batch of lines, which is empty once the device is up to date.
pub fn Told.catch_up(
  edit self,
  lesson: Lesson,
  conversations: Conversations,
  id: DeviceId,
) -> Text {
  room = lesson.seating.devices[id].room else return ""
  var lines = ""
  if @room != room {
    self = Told { room, past_count: conversations.count(room) }
    lines.add(room_line(lesson, id, room))
  }

  @add_members(edit lines, lesson, room)
  @add_messages(edit lines, lesson, conversations, room)
  lines
}

fn room_line(lesson: Lesson, id: DeviceId, room: Room) -> Text {
  if lesson.seating.phase is :mixed { return "ROOM {room} mixed\n" }
  part = lesson.seating.devices[id].part() else panic("everyone in a study room has a part")
  "ROOM {room} study {lesson.parts[part]}\n"
}

fn Told.add_members(edit self, edit lines: Text, lesson: Lesson, room: Room) {
  devices = lesson.seating.devices
  for id in @members.keys().sorted() {
    if devices[id].is_in(room) { continue }
    @members.swap_remove(id)
    lines.add("GONE {wording.device_number(id)}\n")
  }

  for id, it in devices {
    if lines.size >= batch_size { return }
    if not it.is_in(room) or @members.get(id) == it.role { continue }
    @members[id] = it.role
    role = wording.role(it.role, lesson.parts)
    lines.add("HERE {wording.who(id, it.group)} {it.group.language} {role}\n")
  }
}

fn Told.add_messages(
  edit self,
  edit lines: Text,
  lesson: Lesson,
  conversations: Conversations,
  room: Room,
) {
  while lines.size < batch_size {
    message = conversations.get(room, @message_count) else return
    word = if @message_count < @past_count { "PAST" } else { "SAID" }
    who = wording.who(message.speaker, lesson.seating.devices[message.speaker].group)
    lines.add("{word} {who} {message.text}\n")
    @message_count += 1
  }
}
