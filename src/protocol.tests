type Verb =
  | teach
  | join
  | resume
  | open
  | link
  | relink
  | key
  | mix
  | watch
  | tell
  | merge
  | remove
  | say
  | ready
  | add

test "no line makes a parser panic" (verb: Verb, rest: List<u8>) {
  line = concat([verb.name.upper_ascii(), " ", rest])
  _ = parse_greeting(line) catch _ {}
  _ = parse_teacher_command(line) catch _ {}
  _ = parse_device_command(line) catch _ {}
}

expect parse_teacher_command("KEY 99999999999999999999") fails :bad_line
expect parse_teacher_command("KEY -1") fails :bad_line
expect parse_greeting("JOIN code en") fails :bad_line
expect parse_greeting("JOIN code CY Siân") == :join("code", "cy", ["Siân"])
expect parse_device_command(concat(["SAY ", [0xff]])) fails :bad_line
expect parse_device_command(" SAY  SAY it ") == :say("SAY it")
expect parse_teacher_command(" TELL  1  1 more  minute ") == :tell(:room(1), "1 more  minute")
expect parse_teacher_command("TELL all all done") == :tell(:all_rooms, "all done")
expect parse_teacher_command("TELL everyone Hello") fails :bad_line
expect parse_teacher_command("TELL") fails :bad_line

// A control character other than a tab could start a line or move the cursor. So could a separator,
// and an embedding, override or isolate turns round the text that follows it. The last range stands
// for bytes that aren't UTF-8.
fn can_disturb_a_screen(code: Int) -> Bool {
  code is 0..=0x08 | 0x0a..=0x1f | 0x7f..=0x9f | 0x2028..=0x202e | 0x2066..=0x2069
    | 0x10fe80..=0x10feff
}

test "a message keeps every character in Unicode, unless it could disturb a screen" {
  set_time_limit(120s)
  for code in 0..=0x10ffff {
    character = Char.of(u32(code)) else continue
    text = "a{character}b"
    if can_disturb_a_screen(code) {
      expect parse_message(text, []) fails :bad_text
    } else {
      expect parse_message(text, []) == text
    }
  }
}
