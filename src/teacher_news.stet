// What a teacher is told without asking. Their connection remembers what it last showed, and sends
// the difference, so a slow teacher skips ahead and nothing queues up for them.
import ./coverage { Gap }
import ./device { Device, DeviceId }
import ./lesson { Lesson }
import ./names { Name }
import ./seating { Phase }
import ./wording

pub data View {
  lesson_serial: Int,
  parts: List<Name>,
  phase: Phase,
  devices: List<Device>,
  gaps: List<Gap>,
}

pub fn view_of(lesson: Lesson) -> View {
  View {
    lesson_serial: lesson.serial,
    parts: lesson.parts,
    phase: lesson.seating.phase,
    devices: lesson.seating.devices,
    gaps: lesson.seating.gaps(),
  }
}

// Returns the lines that bring a teacher from one view to the next. None means no lesson.
pub fn between(shown: View?, latest: View?) -> Text {
  has_ended = shown is some(before) and latest?.lesson_serial != before.lesson_serial
  if has_ended { "ENDED\n" + changes(none, latest) } else { changes(shown, latest) }
}

fn changes(shown: View?, latest: View?) -> Text {
  now = latest else return ""
  var lines = ""
  if shown?.phase != now.phase { lines.add("LESSON {now.phase.name} {now.parts.join(",")}\n") }
  for id, device in now.devices {
    if shown is some(before) and id < before.devices.size and before.devices[id] == device {
      continue
    }

    lines.add(device_line(id, device, now.parts))
  }

  if now.phase is :mixed and not lines.is_empty() { lines.add(gaps_line(now.gaps, now.parts)) }
  lines
}

// For example, "GAPS 7:roots,stem 9:roots". Each one replaces the last.
fn gaps_line(gaps: [Gap], parts: [Name]) -> Text {
  if gaps.is_empty() { return "GAPS none\n" }
  var line = "GAPS"
  for in_room in gaps.chunks_by(gap => gap.room) {
    line.add(" {in_room[0].room}:{in_room.map(gap => parts[gap.part]).join(",")}")
  }

  line + "\n"
}

fn device_line(id: DeviceId, device: Device, parts: [Name]) -> Text {
  who = wording.who(id, device.group)
  role = wording.role(device.role, parts)
  room: Text = if device.room is some(number) { "{number}" } else { "-" }
  presence = if device.is_online { "online" } else { "away" }
  "DEVICE {who} {device.group.language} {role} {room} {presence}\n"
}
