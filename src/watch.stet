// The room that one of a teacher's connections is watching. Only that connection knows of it, so
// nothing that a pupil is sent can depend on it.
import ./conversations { Conversations }
import ./device { Room }
import ./playback { Playback, batch_size, transcript }

pub data Watch { lesson_serial: Int, room: Room, playback: Playback }

// Returns the next batch of messages, which is empty once the teacher is up to date, and the watch
// to go on with.
pub fn Watch.catch_up(self, conversations: Conversations) -> (Text, Watch) {
  claim is_next_batch(result.0, self, result.1, conversations)

  var lines = "", next = self
  next.playback.add_messages(edit lines, conversations, @room)
  (lines, next)
}

// The lines are the watched room's messages and nothing else, from where the last batch stopped.
// They only stop short of the latest message if the batch is full.
pub spec fn is_next_batch(
  lines: Str,
  before: Watch,
  after: Watch,
  conversations: Conversations,
) -> Bool {
  count = conversations.count(before.room)
  Playback { sent_count: first, past_count } = before.playback
  end = after.playback.sent_count
  after == Watch { ..before, playback: Playback { sent_count: end, past_count } }
    and first <= end <= max(count, first)
    and (end >= count or lines.size >= batch_size)
    and lines.bytes == transcript(conversations, before.room, past_count, first, end)
}
