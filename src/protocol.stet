// Parses the lines that clients send. README.md lists the commands.
import unicode
import ./device { Audience, DeviceId, Room }
import ./names { Name }
import ./refusal { Refusal }

pub const max_line_size = 2048

// A connection's first line, which says who is calling.
pub type Greeting =
  | teach(token: Text)
  | join(code: Text, language: Name, pupils: List<Name>)
  | resume(key: Text)

pub type TeacherCommand =
  | open(parts: List<Name>)
  | link(school: Name)
  | relink(school: Name)
  | key(DeviceId)
  | study
  | mix(is_forced: Bool)
  | watch(Room?)
  | tell(audience: Audience, text: Text)
  | merge(from: Room, into: Room)
  | remove(DeviceId)
  | end
  | ping

pub type DeviceCommand = say(text: Text) | ready(part: Name) | add(pupil: Name) | ping

pub fn parse_greeting(line: [u8]) -> Greeting {
  words = words_of(line)
  match words[..] {
    ["TEACH", token] => :teach(token)
    ["JOIN", code, language, _, ..] =>
      :join(code, parse_name(unicode.name_key(language)), parse_names(words[3..]))
    ["RESUME", key] => :resume(key)
    else => fail Refusal.bad_line
  }
}

pub fn parse_teacher_command(line: [u8]) -> TeacherCommand {
  words = words_of(line)
  match words[..] {
    ["OPEN", _, _, ..] => :open(parse_names(words[1..]))
    ["LINK", school] => :link(parse_name(school))
    ["RELINK", school] => :relink(parse_name(school))
    ["KEY", number] => :key(parse_device(number))
    ["STUDY"] => :study
    ["MIX"] => :mix(false)
    ["MIX", "anyway"] => :mix(true)
    ["WATCH", "none"] => :watch(none)
    ["WATCH", room] => :watch(parse_room(room))
    ["TELL", "all", ..] => :tell(:all_rooms, parse_message(line, words[..2]))
    ["TELL", room, ..] => :tell(:room(parse_room(room)), parse_message(line, words[..2]))
    ["MERGE", from, into] => :merge(parse_room(from), parse_room(into))
    ["REMOVE", number] => :remove(parse_device(number))
    ["END"] => :end
    ["PING"] => :ping
    else => fail Refusal.bad_line
  }
}

pub fn parse_device_command(line: [u8]) -> DeviceCommand {
  match words_of(line)[..] {
    ["SAY", ..] => :say(parse_message(line, ["SAY"]))
    ["READY", part] => :ready(parse_name(part))
    ["ADD", pupil] => :add(parse_name(pupil))
    ["PING"] => :ping
    else => fail Refusal.bad_line
  }
}

fn text_of(line: [u8]) -> Str { line.utf8() else fail Refusal.bad_line }

fn words_of(line: [u8]) -> List<Str> { text_of(line).words().list() }

// Returns what follows the line's first words.
fn parse_message(line: [u8], first_words: [Str]) -> Text {
  var text = text_of(line).trim()
  for word in first_words { text = text.trim_prefix(word).trim() }

  if text.is_empty() or not text.chars.all(c => is_fit_for_message(c)) { fail Refusal.bad_text }
  text
}

// With a control character, such as CR, a message could pass for someone else's. A tab can't do
// that, and nor can the three direction marks, which act like invisible letters.
fn is_fit_for_message(c: Char) -> Bool {
  not c.is_unsafe_to_print() or c is '\t' | '\u{200e}' | '\u{200f}' | '\u{61c}'
}

// People count devices from 1.
fn parse_device(word: Str) -> DeviceId { (word.parse_digits(10) else fail Refusal.bad_line) - 1 }

// A number that's too large for an Int is just one more that no room has.
fn parse_room(word: Str) -> Room { word.bytes.parse_size_clamped() else fail Refusal.bad_line }

fn parse_name(word: Str) -> Name { Name.of(word) else fail Refusal.bad_name }

fn parse_names(words: [Str]) -> List<Name> {
  list = words.map(word => parse_name(word))
  if names.has_repeat(list) { fail Refusal.repeated }
  list
}
