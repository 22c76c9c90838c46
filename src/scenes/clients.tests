// What a scene's teachers and devices do. Each connection has a name, and "kim" is the teacher.
import server/scenarios { wait, write_bytes }
import ./screens { TeacherScreen }

// ## Any client

// Sends a line on the named connection, which stays open, and returns the lines that arrive.
pub fn send(connection: Str, line: Str) -> List<Text> { exchange(connection, "{line}\n") }

pub fn receive(connection: Str) -> List<Text> { exchange(connection, "") }

fn exchange(connection: Str, text: Str) -> List<Text> {
  write_bytes(connection, text, 200ms).bytes().utf8_lossy().lines().map(line => "{line}")
}

pub fn skip_news(connections: [Text]) {
  for connection in connections { _ = receive(connection) }
}

pub fn is_message(line: Str) -> Bool { line.starts_with("SAID ") or line.starts_with("PAST ") }

pub fn messages_in(lines: [Text]) -> List<Text> { lines.filter(line => is_message(line)) }

// ## A teacher

pub fn sign_in(teacher: Str) {
  expect send(teacher, "TEACH {teacher}-0123456789abcdef") == ["OK"]
}

pub const parts: List<Text> = ["roots", "leaves"]

pub fn open_lesson(teacher: Str) {
  sign_in(teacher)
  expect send(teacher, "OPEN roots leaves") == ["OK", "LESSON lobby roots,leaves"]
}

// Returns the reply and the news that follows it, without any earlier news.
pub fn send_as_teacher(line: Str) -> List<Text> {
  _ = receive("kim")
  send("kim", line)
}

// Returns the school's code.
pub fn link(teacher: Str, school: Str) -> Text {
  send(teacher, "LINK {school}").first_where(line => line.starts_with("OK "))?.trim_prefix("OK ")
    else panic("the school wasn't linked")
}

pub fn key_of(device: Int) -> Text {
  send_as_teacher("KEY {device}")[0].strip_prefix("OK ") else panic("the device has no key")
}

// The numbers of the connected devices in each room that these lines mention, as in "3: 1 2".
pub fn rooms_in(lines: [Text]) -> List<Text> {
  var screen = TeacherScreen {}
  for line in lines { screen.read(line) }
  screen.rooms().map(room => {
    numbers = screen.members("{room}").map(row => "{row.who.cut(' ').0}")
    "{room}: {numbers.join(" ")}"
  })
}

// ## A device

// Joins on a connection that's named after the pupils, and returns the device's key.
pub fn join(code: Str, pupils: Str, language: Str = "en") -> ignorable Text {
  reply = send(pupils, "JOIN {code} {language} {pupils}")
  ["OK", _, key] = reply[0].words().list()[..] else panic("the pupils were refused")
  key
}

pub fn say(name: Str, text: Str) { expect send(name, "SAY {text}").has("OK") }

// Time passes, in which these devices send a PING every 10 s. Returns what each one receives.
pub fn keep_alive(names: [Text], seconds: Int) -> Map<Text, List<Text>> {
  var heard = Map<Text, List<Text>>()
  for passed in 0..seconds by 10 {
    for name in names {
      heard.get_or_insert(name, []).extend(send(name, "PING").filter(line => line != "PONG"))
    }

    wait(1s * min(seconds - passed, 10) - 100ms * names.size)
  }

  heard
}
