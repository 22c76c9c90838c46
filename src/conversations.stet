// What has been said in each of a lesson's rooms. All of it is kept, for whoever enters later.
import shared_state { Table, Visitor }
import ./device { DeviceId, Room }
import ./refusal { Refusal }

// In bytes. Each device has its own allowance, so that one can't silence the others.
const allowance = 128 << 10
const cost_per_message = 64

pub data Message { speaker: DeviceId, text: Text }

// A room's messages are numbered from 0, in the order that they arrived.
pub type Conversations {
  messages: Table<(Room, Int), Message> = Table(),
  counts: Table<Room, Int> = Table(),
  spent: Table<DeviceId, Int> = Table(),
}
  claim every room: Room {
    (@counts.get(room) else 0) >= 0 and every index: Int {
      @messages.has((room, index)) == (0 <= index < (@counts.get(room) else 0))
    }
  }

  // **Kept.** No message is ever lost, changed or reordered.
  claim every method {
    every room: Room {
      every index in 0..(old self).count(room) { @get(room, index) == (old self).get(room, index) }
    }
  }

pub fn Conversations.new() -> Conversations {
  claim every room: Room { result.count(room) == 0 }

  Conversations {}
}

pub fn Conversations.visit_tables(edit self, edit visitor: Visitor) {
  @messages.visit(edit visitor)
  @counts.visit(edit visitor)
  @spent.visit(edit visitor)
}

pub fn Conversations.add(edit self, room: Room, take message: Message) {
  claim if succeeds { appends(old self, self, room, message.speaker, message.text) }

  // Whether it's refused depends only on what the speaker has said.
  claim succeeds
    == ((old @spent.get(message.speaker) else 0) + cost_per_message + message.text.size
      <= allowance)
  claim every other: DeviceId {
    other == message.speaker or @spent.get(other) == (old @spent).get(other)
  }

  spent = (@spent.get(message.speaker) else 0) + cost_per_message + message.text.size
  if spent > allowance { fail Refusal.too_many }
  index = @count(room)
  @spent.put(message.speaker, spent)
  @messages.put((room, index), message)
  @counts.put(room, index + 1)
}

pub fn Conversations.count(self, room: Room) -> Int { @counts.get(room) else 0 }

pub fn Conversations.get(self, room: Room, index: Int) -> read Message? {
  @messages.get((room, index))
}

// The message is added once to the end of this room's conversation, and to no other.
pub spec fn appends(
  before: Conversations,
  after: Conversations,
  room: Room,
  speaker: DeviceId,
  text: Str,
) -> Bool {
  after.get(room, before.count(room)) is some(it)
    and it.speaker == speaker
    and it.text == text
    and every any_room: Room {
      after.count(any_room) == before.count(any_room) + Int(any_room == room)
        and every index in 0..before.count(any_room) {
          after.get(any_room, index) == before.get(any_room, index)
        }
    }
}
