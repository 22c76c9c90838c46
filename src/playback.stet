// Turns a room's conversation into PAST and SAID lines, a batch at a time.
import ./conversations { Conversations, Speaker }
import ./device { Room }
import ./wording

// Long news goes out in batches of about this many bytes, and other lines can go between them.
pub const batch_size = 16 << 10

// How far one connection has got through a room's conversation.
pub data Playback {
  sent_count: Size = 0,
  past_count: Int = 0,  // How many of the room's messages came before the connection did.
}

// Adds lines for the messages that are yet to be sent, until the batch is full.
pub fn Playback.add_messages(
  edit self,
  edit lines: Text,
  conversations: Conversations,
  room: Room,
) {
  while lines.size < batch_size {
    invariant old @sent_count <= @sent_count <= max(conversations.count(room), old @sent_count)
    invariant lines.bytes
      == (old lines).bytes
        + transcript(conversations, room, @past_count, old @sent_count, @sent_count)

    message = conversations.get(room, @sent_count) else return
    word = if @sent_count < @past_count { "PAST" } else { "SAID" }
    who: Text = match message.speaker {
      :teacher => "0 - teacher"
      :device(id, group) => wording.who(id, group)
    }

    lines.add("{word} {who} {message.text}\n")
    @sent_count += 1
  }
}

// The lines for a room's messages from `first` up to `end`: each once, and in order.
pub spec fn transcript(
  conversations: Conversations,
  room: Room,
  past_count: Int,
  first: Int,
  end: Int,
) -> [u8] {
  decreases end - first

  if end <= first { return [] }
  earlier = transcript(conversations, room, past_count, first, end - 1)
  index = Size.of(end - 1) else return earlier
  message = conversations.get(room, index) else return earlier
  word = if index < past_count { "PAST " } else { "SAID " }
  earlier + word.bytes + byline(message.speaker) + " ".bytes + message.text.bytes + "\n".bytes
}

spec fn byline(speaker: Speaker) -> [u8] {
  :device(id, group) = speaker else return "0 - teacher".bytes
  signed_decimal(id + 1) + " ".bytes + group.school.bytes + " ".bytes + group.pupils.join(",").bytes
}
