// The one way that a scene sets up Kim's lesson, and the rosters that several scenes share.
import ./clients {
  join, link, open_lesson, parts, receive, rooms_in, send, send_as_teacher, skip_news,
}

pub type Phase = lobby | study | mixed

// A device. Its connection is named after its pupils.
pub data Entry { pupils: Text, school: Text, language: Text }

// Who joins, in order, and the rooms that they should be given. In every roster, devices 1, 3, 5
// and so on study roots, and the others study leaves.
pub data Roster { devices: List<Entry>, study_rooms: List<Text>, mixed_rooms: List<Text> = [] }

pub fn from_school(school: Str, names: [Text], language: Str = "en") -> List<Entry> {
  names.map(pupils => Entry { pupils, school, language })
}

// "p1", "p2" and so on.
pub fn numbered_pupils(count: Int) -> List<Text> { List.filled_by(count, n => "p{n + 1}") }

pub fn Roster.names(self) -> List<Text> { @devices.map(it => it.pupils) }

// Takes a new lesson as far as this phase, and reads all the news. Returns the devices' keys.
pub fn start_lesson(roster: Roster, phase: Phase) -> ignorable Map<Text, Text> {
  open_lesson("kim")
  var keys = Map<Text, Text>()
  for it in roster.devices {
    keys[it.pupils] = join(link("kim", it.school), it.pupils, it.language)
  }

  skip_news(["kim"])
  if phase is not :lobby { study(roster) }
  if phase is :mixed { mix(roster) }
  keys
}

pub fn study(roster: Roster) {
  news = send_as_teacher("STUDY")
  expect news[0] == "OK"
  expect rooms_in(news) == roster.study_rooms
  for index, name in roster.names() {
    ["ROOM", _, "study", part] = receive(name)[0].words().list()[..] else panic("it has no part")
    expect part == part_at(index)
  }
}

// Everyone gets ready, and is mixed.
pub fn mix(roster: Roster) {
  get_ready(roster.names())
  news = send_as_teacher("MIX")
  expect news[0] == "OK" and news.last() == "GAPS none"
  expect rooms_in(news) == roster.mixed_rooms
  skip_news(roster.names())
}

// The names are those of a roster's first few devices, or of all.
pub fn get_ready(names: [Text]) {
  for index, name in names { expect send(name, "READY {part_at(index)}").has("OK") }
}

fn part_at(index: Int) -> Text { parts[index % 2] }

// ## Rosters

pub const three = Roster {
  devices: from_school("oak", ["ann", "bo", "cy"]),
  study_rooms: ["1: 1 3", "2: 2"],
}

pub const three_with_a_pair = Roster {
  devices: from_school("oak", ["ann bo", "cy", "di"]),
  study_rooms: ["1: 1 3", "2: 2"],
}

pub const four = Roster {
  devices: from_school("oak", ["ann", "bo", "cy", "di"]),
  study_rooms: ["1: 1 3", "2: 2 4"],
  mixed_rooms: ["3: 1 2", "4: 3 4"],
}

// Once they're mixed, Ann and Ed both teach roots in room 3, so either is a spare.
pub const five = Roster {
  devices: from_school("oak", ["ann", "bo", "cy", "di", "ed"]),
  study_rooms: ["1: 1 3 5", "2: 2 4"],
  mixed_rooms: ["3: 1 4 5", "4: 2 3"],
}

pub const six = Roster {
  devices: from_school("oak", ["ann", "bo", "cy", "di", "ed", "flo"]),
  study_rooms: ["1: 1 3 5", "2: 2 4 6"],
  mixed_rooms: ["3: 1 2", "4: 3 4", "5: 5 6"],
}

pub const three_schools = Roster {
  devices: ["oak", "elm", "ash"].flat_map(
    school => from_school(school, List.filled_by(4, n => "{school}{n}"))
  ),
  study_rooms: ["1: 1 5 9", "2: 3 7 11", "3: 2 6 10", "4: 4 8 12"],
  mixed_rooms: ["5: 1 6 9", "6: 3 8 11", "7: 2 5 10", "8: 4 7 12"],
}
