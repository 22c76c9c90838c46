// Turns a room's conversation into PAST and SAID lines, a batch at a time.
import ./conversations { Conversations, Speaker }
import ./device { Device, Room }
import ./lesson { Lesson }
import ./wording

// Long news goes out in batches of about this many bytes, and other lines can go between them.
pub const batch_size = 16 << 10

// How far one connection has got through a room's conversation.
pub data Playback {
  sent_count: Size = 0,
  past_count: Int = 0,  // How many of the room's messages came before the connection did.
}

// Adds lines for the messages that are yet to be sent, until the batch is full.
pub fn Playback.add_messages(
  edit self,
  edit lines: Text,
  lesson: Lesson,
  conversations: Conversations,
  room: Room,
) {
  while lines.size < batch_size {
    invariant old @sent_count <= @sent_count <= max(conversations.count(room), old @sent_count)
    invariant lines.bytes
      == (old lines).bytes + transcript(
        lesson.seating.devices,
        conversations,
        room,
        @past_count,
        old @sent_count,
        @sent_count,
      )

    message = conversations.get(room, @sent_count) else return
    word = if @sent_count < @past_count { "PAST" } else { "SAID" }
    who: Text = match message.speaker {
      :teacher => "0 - teacher"
      :device(id) => wording.who(id, lesson.seating.devices[id].group)
    }

    lines.add("{word} {who} {message.text}\n")
    @sent_count += 1
  }
}

// The lines for a room's messages from `first` up to `end`: each once, and in order.
pub spec fn transcript(
  devices: [Device],
  conversations: Conversations,
  room: Room,
  past_count: Int,
  first: Int,
  end: Int,
) -> [u8] {
  decreases end - first

  if end <= first { return [] }
  earlier = transcript(devices, conversations, room, past_count, first, end - 1)
  index = Size.of(end - 1) else return earlier
  message = conversations.get(room, index) else return earlier
  word = if index < past_count { "PAST " } else { "SAID " }
  earlier
    + word.bytes
    + byline(devices, message.speaker)
    + " ".bytes
    + message.text.bytes
    + "\n".bytes
}

spec fn byline(devices: [Device], speaker: Speaker) -> [u8] {
  :device(id) = speaker else return "0 - teacher".bytes
  it = devices.get(id) else return []
  signed_decimal(id + 1)
    + " ".bytes
    + it.group.school.bytes
    + " ".bytes
    + it.group.pupils.join(",").bytes
}
