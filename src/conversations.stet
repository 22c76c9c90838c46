// What has been said in each of a lesson's rooms. All of it is kept, for whoever enters later.
import shared_state { Queue, Table, Visitor }
import ./device { DeviceId, Room }
import ./refusal { Refusal }

// In bytes. Each device has its own allowance, so that one can't silence the others.
const allowance = 128 << 10
const cost_per_message = 64

pub data Message { speaker: DeviceId, text: Text }

pub type Conversations {
  rooms: Table<Room, Queue<Message>> = Table(),
  spent: Table<DeviceId, Int> = Table(),
}

pub fn Conversations.new() -> Conversations { Conversations {} }

pub fn Conversations.visit_tables(edit self, edit visitor: Visitor) {
  @rooms.visit_with_rows(edit visitor, visit_messages)
  @spent.visit(edit visitor)
}

fn visit_messages(edit messages: Queue<Message>, edit visitor: Visitor) {
  messages.visit(edit visitor)
}

pub fn Conversations.add(edit self, room: Room, take message: Message) {
  spent = (@spent.get(message.speaker) else 0) + cost_per_message + message.text.size
  if spent > allowance { fail Refusal.too_many }
  @spent.put(message.speaker, spent)
  @rooms.get_or_insert(room, Queue()).push_back(message)
}

pub fn Conversations.count(self, room: Room) -> Int { @rooms.get(room)?.size() else 0 }

pub fn Conversations.get(self, room: Room, index: Int) -> read Message? {
  (try @rooms.get(room)).get(index)
}
