// What a teacher is told without asking. Their connection remembers what it last showed, and sends
// the difference, so a slow teacher skips ahead and nothing queues up for them.
import ./coverage { Gap }
import ./device { Device, DeviceId, Room }
import ./lesson { Lesson }
import ./names { Name }
import ./rules { are_in_order, lists_gaps }
import ./seating { Phase }
import ./watch { Watch }
import ./wording

pub type Told {
  shown: Frozen<View?> = Frozen.of(none),  // None means no lesson.
  pub watching: Watch? = none,
}

pub fn Told.new() -> Told { Told {} }

// Returns the news of the lesson, without any messages, and what the teacher will then have been
// told.
pub fn Told.catch_up(self, lesson: read Lesson?) -> (Text, Told) {
  if @is_up_to_date(lesson) { return ("", self) }
  latest = lesson.map(it => view_of(it))
  (between(@shown.value, latest), Told { shown: Frozen.of(latest), watching: @watching })
}

// This is asked at every turn, so it doesn't work out the gaps. They follow from the devices.
pub fn Told.is_up_to_date(self, lesson: read Lesson?) -> Bool {
  claim if result and lesson is some(it) and it.seating.phase is :mixed {
    @shown.value is some(view)
      and view.lesson_serial == it.serial
      and view.phase is :mixed
      and lists_gaps(view.gaps, it.seating.devices, it.parts.size)
  }

  view = @shown.value else return lesson is none
  lesson is some(it)
    and view.lesson_serial == it.serial
    and view.parts == it.parts
    and view.phase == it.seating.phase
    and view.devices == it.seating.devices
}

type View {
  lesson_serial: Int,
  parts: List<Name>,
  phase: Phase,
  devices: List<Device>,
  gaps: List<Gap>,
}
  claim if @phase is :mixed { lists_gaps(@gaps, @devices, @parts.size) } else { @gaps.is_empty() }

fn view_of(lesson: Lesson) -> View {
  claim result.lesson_serial == lesson.serial and result.parts == lesson.parts
  claim result.phase == lesson.seating.phase and result.devices == lesson.seating.devices

  View {
    lesson_serial: lesson.serial,
    parts: lesson.parts,
    phase: lesson.seating.phase,
    devices: lesson.seating.devices,
    gaps: lesson.seating.gaps(),
  }
}

// Returns the lines that bring a teacher from one view to the next. None means no lesson.
fn between(shown: View?, latest: View?) -> Text {
  // **GAPS.** Once the rooms are mixed, news always ends with the line for the latest gaps. There's
  // only no news if that's the line that the teacher already has.
  claim if latest is some(now) and now.phase is :mixed {
    if result.is_empty() {
      shown is some(before)
        and before.lesson_serial == now.lesson_serial
        and before.phase is :mixed
        and before.gaps == now.gaps
    } else {
      result.bytes.ends_with(gaps_line(now.gaps, now.parts).bytes)
    }
  }

  has_ended = shown is some(before) and latest?.lesson_serial != before.lesson_serial
  if has_ended { "ENDED\n" + changes(none, latest) } else { changes(shown, latest) }
}

fn changes(shown: View?, latest: View?) -> Text {
  now = latest else return ""
  var lines = ""
  if shown?.phase != now.phase { lines.add("LESSON {now.phase.name} {now.parts.join(",")}\n") }
  for id, device in now.devices {
    if shown is some(before) and id < before.devices.size and before.devices[id] == device {
      continue
    }

    if not device.is_removed {
      lines.add(device_line(id, device, now.parts))
    } else if shown is not none {
      lines.add("REMOVED {wording.device_number(id)}\n")
    }
  }

  has_news = not lines.is_empty() or shown?.gaps != now.gaps
  if now.phase is :mixed and has_news { lines.add(gaps_line(now.gaps, now.parts)) }
  lines
}

// For example, "GAPS 7:roots,stem 9:roots". Each one replaces the last.
fn gaps_line(gaps: [Gap], parts: [Name]) -> Text {
  proved require are_in_order(gaps)
  claim result.bytes
    == "GAPS".bytes
      + (if gaps.is_empty() { " none".bytes } else { spelled(gaps, parts) })
      + "\n".bytes

  if gaps.is_empty() { return "GAPS none\n" }
  var line = "GAPS", last_room: Room? = none
  for done, gap in gaps {
    // So far, the line spells out the gaps that are done.
    invariant line.bytes == "GAPS".bytes + spelled(gaps[..done], parts)
    invariant last_room == gaps[..done].last()?.room

    if gap.room == last_room { line.add(",") } else { line.add(" {gap.room}:") }
    line.add(parts[gap.part])
    last_room = gap.room
  }

  line + "\n"
}

// Each gap's part is named, in order. A room is named before its first gap and never again.
spec fn spelled(gaps: [Gap], parts: [Name]) -> [u8] {
  gap = gaps.last() else return []
  earlier = gaps[..gaps.size - 1]
  lead = if earlier.any(it => it.room == gap.room) {
    ",".bytes
  } else {
    " ".bytes + signed_decimal(gap.room) + ":".bytes
  }

  spelled(earlier, parts) + lead + (parts.get(gap.part)?.bytes else [])
}

fn device_line(id: DeviceId, device: Device, parts: [Name]) -> Text {
  who = wording.who(id, device.group)
  role = wording.role(device.role, parts)
  room: Text = if device.room is some(number) { "{number}" } else { "-" }
  presence = if device.is_online { "online" } else { "away" }
  "DEVICE {who} {device.group.language} {role} {room} {presence}\n"
}
