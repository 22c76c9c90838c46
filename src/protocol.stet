// Parses the lines that clients send. README.md lists the commands.
import ./names { Name }
import ./refusal { Refusal }

pub const max_line_size = 2048

// A connection's first line, which says who is calling.
pub type Greeting = teach(token: Text)

pub type TeacherCommand = open(parts: List<Name>) | ping

pub fn parse_greeting(line: [u8]) -> Greeting {
  match words_of(line)[..] {
    ["TEACH", token] => :teach(token)
    else => fail Refusal.bad_line
  }
}

pub fn parse_teacher_command(line: [u8]) -> TeacherCommand {
  words = words_of(line)
  match words[..] {
    ["OPEN", _, _, ..] => :open(parse_names(words[1..]))
    ["PING"] => :ping
    else => fail Refusal.bad_line
  }
}

fn words_of(line: [u8]) -> List<Str> { (line.utf8() else fail Refusal.bad_line).words().list() }

fn parse_name(word: Str) -> Name { Name.of(word) else fail Refusal.bad_name }

fn parse_names(words: [Str]) -> List<Name> {
  list = words.map(word => parse_name(word))
  if names.has_repeat(list) { fail Refusal.repeated }
  list
}
