type Verb =
  | teach
  | join
  | resume
  | open
  | link
  | relink
  | key
  | mix
  | watch
  | tell
  | merge
  | remove
  | say
  | ready
  | add

test "no line makes a parser panic" (verb: Verb, rest: List<u8>) {
  line = concat([verb.name.upper_ascii(), " ", rest])
  _ = parse_greeting(line) catch _ {}
  _ = parse_teacher_command(line) catch _ {}
  _ = parse_device_command(line) catch _ {}
}

expect parse_teacher_command("KEY 99999999999999999999") fails :bad_line
expect parse_teacher_command("KEY -1") fails :bad_line
expect parse_greeting("JOIN code en") fails :bad_line
expect parse_greeting("JOIN code CY Siân") == :join("code", "cy", ["Siân"])
expect parse_device_command(concat(["SAY ", [0xff]])) fails :bad_line
expect parse_device_command(" SAY  SAY it ") == :say("SAY it")
expect parse_teacher_command(" TELL  1  1 more  minute ") == :tell(:room(1), "1 more  minute")
expect parse_teacher_command("TELL all all done") == :tell(:all_rooms, "all done")
expect parse_teacher_command("TELL everyone Hello") fails :bad_line
expect parse_teacher_command("TELL") fails :bad_line
