// What has been said in each of a lesson's rooms. All of it is kept, for whoever enters later.
import shared_state { Table, Visitor }
import ./device { DeviceId, Group, Room }
import ./refusal { Refusal }

// In bytes. Each speaker has their own allowance, so that one can't silence the others.
const allowance = 128 << 10
const cost_per_message = 64

// The group is who was at the device when it spoke.
pub type Speaker = teacher | device(id: DeviceId, group: Frozen<Group>)

fn Speaker.device_id(self) -> DeviceId? {
  match self {
    :teacher => none
    :device(id, _) => id
  }
}

pub data Message { speaker: Speaker, text: Text }

// A room's messages are numbered from 0, in the order that they arrived.
pub type Conversations {
  messages: Table<(Room, Int), Message> = Table(),
  counts: Table<Room, Int> = Table(),
  spent: Table<DeviceId?, Int> = Table(),  // By device, whoever is at it. None is the teacher.
}
  claim every room: Room {
    (@counts.get(room) else 0) >= 0 and every index: Int {
      @messages.has((room, index)) == (0 <= index < (@counts.get(room) else 0))
    }
  }

  // **Kept.** No message is ever lost, changed or reordered.
  claim every method {
    every room: Room {
      every index in 0..(old self).count(room) { @get(room, index) == (old self).get(room, index) }
    }
  }

pub fn Conversations.new() -> Conversations {
  claim every room: Room { result.count(room) == 0 }

  Conversations {}
}

pub fn Conversations.visit_tables(edit self, edit visitor: Visitor) {
  @messages.visit(edit visitor)
  @counts.visit(edit visitor)
  @spent.visit(edit visitor)
}

// The message counts once against its speaker's allowance, however many rooms it goes to.
pub fn Conversations.add(edit self, rooms: Set<Room>, message: Message) {
  claim if succeeds {
    appends(old self, self, rooms, message.speaker, message.text)
  }

  // Whether it's refused depends only on what the speaker has said.
  spec own = message.speaker.device_id()
  spec total = ((old @spent).get(own) else 0) + cost_per_message + message.text.size
  claim succeeds == (total <= allowance)
  claim if succeeds { @spent.get(own) == total }
  claim every other: DeviceId? { other == own or @spent.get(other) == (old @spent).get(other) }

  id = message.speaker.device_id()
  spent = (@spent.get(id) else 0) + cost_per_message + message.text.size
  if spent > allowance { fail Refusal.too_many }
  @spent.put(id, spent)
  for room in rooms {
    invariant every it: Room {
      count = (old self).count(it)
      is_done = rooms.has(it) and not _rest.has(it)
      (@counts.get(it) else 0) == count + Int(is_done)
        and (not is_done or @messages.get((it, count)) == message)
        and every index in 0..count { @messages.get((it, index)) == (old self).get(it, index) }
    }

    index = @count(room)
    @messages.put((room, index), message)
    @counts.put(room, index + 1)
  }
}

pub fn Conversations.count(self, room: Room) -> Int { @counts.get(room) else 0 }

pub fn Conversations.get(self, room: Room, index: Int) -> read Message? {
  @messages.get((room, index))
}

// The message is added once to the end of each of these rooms' conversations, and to no other.
pub spec fn appends(
  before: Conversations,
  after: Conversations,
  rooms: Set<Room>,
  speaker: Speaker,
  text: Str,
) -> Bool {
  every room: Room {
    count = before.count(room)
    after.count(room) == count + Int(rooms.has(room))
      and (not rooms.has(room)
        or (after.get(room, count) is some(it) and it.speaker == speaker and it.text == text))
      and every index in 0..count { after.get(room, index) == before.get(room, index) }
  }
}
