// What a client would show, worked out from the lines that it's sent and from nothing else. These
// follow README.md, and call none of the relay's code.

// A teacher's line about one device. `who` is its number, school and pupils.
pub data Row { who: Text, language: Text, role: Text, room: Text, is_online: Bool }

pub data TeacherScreen {
  phase: Text = "",
  rows: Map<Text, Row> = Map(),
  gaps: Text = "",
  messages: List<Text> = [],  // What followed each PAST or SAID since the last WATCHING.
}

pub fn TeacherScreen.read(edit self, line: Str) {
  match line.words().list()[..] {
    ["LESSON", phase, _] => @phase = phase
    ["DEVICE", number, school, pupils, language, role, room, presence] => {
      who = "{number} {school} {pupils}"
      @rows[number] = Row { who, language, role, room, is_online: presence == "online" }
    }
    ["GAPS", ..] => @gaps = line
    ["REMOVED", number] => expect @rows.swap_remove(number) is not none
    ["WATCHING", _] => @messages.clear()
    ["PAST" | "SAID", ..] => @messages.push(line[5..])
    else => expect line == "OK" or line == "ERR wrong_phase"
  }
}

pub fn TeacherScreen.members(self, room: Str) -> List<Row> {
  @rows.values().filter(row => row.is_online and row.room == room)
}

// The rooms that some device belongs to, even one that's away, in order.
pub fn TeacherScreen.open_rooms(self) -> List<Int> {
  Set.of(@rows.values().filter_map(row => row.room.to_int())).keys().sorted()
}

// The rooms that have someone in them, in order.
pub fn TeacherScreen.rooms(self) -> List<Int> {
  Set.of(@rows.values().filter(row => row.is_online).filter_map(row => row.room.to_int()))
    .keys()
    .sorted()
}

pub fn TeacherScreen.expert_count(self, room: Int, part: Str) -> Int {
  @members("{room}").count(row => row.role == "expert:{part}")
}

// The GAPS line that the DEVICE lines call for.
pub fn TeacherScreen.true_gaps(self, parts: [Text]) -> Text {
  if @phase != "mixed" { return "" }
  var line = "GAPS"
  for room in @rooms() {
    lacking = parts.filter(part => @expert_count(room, part) == 0)
    if not lacking.is_empty() { line.add(" {room}:{lacking.join(",")}") }
  }

  if line == "GAPS" { "GAPS none" } else { line }
}

// `members` has each device's HERE line, and `messages` has what follows each PAST or SAID.
pub data DeviceScreen {
  room: Text = "-",
  topic: Text = "",
  members: Map<Text, Text> = Map(),
  messages: List<Text> = [],
}

pub fn DeviceScreen.read(edit self, line: Str) {
  words = line.words().list()
  match words[..] {
    ["ROOM", room, _, ..] => self = DeviceScreen { room, topic: words[2..].join(" ") }
    ["HERE", number, _, _, _, _] => @members[number] = line
    ["GONE", number] => expect @members.swap_remove(number) is not none
    ["PAST" | "SAID", ..] => @messages.push(line[5..])
    else => expect ["OK", "PONG", "ERR wrong_phase", "ERR not_studied"].has(line)
  }
}
