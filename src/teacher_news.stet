// What a teacher is told without asking. Their connection remembers what it last showed, and sends
// the difference, so a slow teacher skips ahead and nothing queues up for them.
import ./coverage { Gap }
import ./device { Device, DeviceId, Room }
import ./lesson { Lesson }
import ./names { Name }
import ./rules { are_in_order, lists_gaps }
import ./seating { Phase }
import ./wording

pub type View {
  lesson_serial: Int,
  parts: List<Name>,
  phase: Phase,
  devices: List<Device>,
  gaps: List<Gap>,
}
  claim if @phase is :mixed { lists_gaps(@gaps, @devices, @parts.size) } else { @gaps.is_empty() }

View is Equal

pub fn view_of(lesson: Lesson) -> View {
  claim result.lesson_serial == lesson.serial and result.parts == lesson.parts
  claim result.phase == lesson.seating.phase and result.devices == lesson.seating.devices

  View {
    lesson_serial: lesson.serial,
    parts: lesson.parts,
    phase: lesson.seating.phase,
    devices: lesson.seating.devices,
    gaps: lesson.seating.gaps(),
  }
}

// Returns the lines that bring a teacher from one view to the next. None means no lesson.
pub fn between(shown: View?, latest: View?) -> Text {
  // **GAPS.** Once the rooms are mixed, news always ends with the line for the latest gaps. There's
  // only no news if that's the line that the teacher already has.
  claim if latest is some(now) and now.phase is :mixed {
    if result.is_empty() {
      shown is some(before)
        and before.lesson_serial == now.lesson_serial
        and before.phase is :mixed
        and before.gaps == now.gaps
    } else {
      result.bytes.ends_with(gaps_line(now.gaps, now.parts).bytes)
    }
  }

  has_ended = shown is some(before) and latest?.lesson_serial != before.lesson_serial
  if has_ended { "ENDED\n" + changes(none, latest) } else { changes(shown, latest) }
}

fn changes(shown: View?, latest: View?) -> Text {
  now = latest else return ""
  var lines = ""
  if shown?.phase != now.phase { lines.add("LESSON {now.phase.name} {now.parts.join(",")}\n") }
  for id, device in now.devices {
    if shown is some(before) and id < before.devices.size and before.devices[id] == device {
      continue
    }

    if not device.is_removed {
      lines.add(device_line(id, device, now.parts))
    } else if shown is not none {
      lines.add("REMOVED {wording.device_number(id)}\n")
    }
  }

  has_news = not lines.is_empty() or shown?.gaps != now.gaps
  if now.phase is :mixed and has_news { lines.add(gaps_line(now.gaps, now.parts)) }
  lines
}

// For example, "GAPS 7:roots,stem 9:roots". Each one replaces the last.
fn gaps_line(gaps: [Gap], parts: [Name]) -> Text {
  proved require are_in_order(gaps)
  claim result.bytes
    == "GAPS".bytes
      + (if gaps.is_empty() { " none".bytes } else { spelled(gaps, parts) })
      + "\n".bytes

  if gaps.is_empty() { return "GAPS none\n" }
  var line = "GAPS", last_room: Room? = none
  for done, gap in gaps {
    // So far, the line spells out the gaps that are done.
    invariant line.bytes == "GAPS".bytes + spelled(gaps[..done], parts)
    invariant last_room == gaps[..done].last()?.room

    if gap.room == last_room { line.add(",") } else { line.add(" {gap.room}:") }
    line.add(parts[gap.part])
    last_room = gap.room
  }

  line + "\n"
}

// Each gap's part is named, in order. A room is named before its first gap and never again.
spec fn spelled(gaps: [Gap], parts: [Name]) -> [u8] {
  gap = gaps.last() else return []
  earlier = gaps[..gaps.size - 1]
  lead = if earlier.any(it => it.room == gap.room) {
    ",".bytes
  } else {
    " ".bytes + signed_decimal(gap.room) + ":".bytes
  }

  spelled(earlier, parts) + lead + (parts.get(gap.part)?.bytes else [])
}

fn device_line(id: DeviceId, device: Device, parts: [Name]) -> Text {
  who = wording.who(id, device.group)
  role = wording.role(device.role, parts)
  room: Text = if device.room is some(number) { "{number}" } else { "-" }
  presence = if device.is_online { "online" } else { "away" }
  "DEVICE {who} {device.group.language} {role} {room} {presence}\n"
}
