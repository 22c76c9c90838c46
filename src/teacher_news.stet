// What a teacher is told without asking. Their connection remembers what it last showed, and sends
// the difference, so a slow teacher skips ahead and nothing queues up for them.
import ./device { Device, DeviceId }
import ./lesson { Lesson }
import ./names { Name }
import ./seating { Phase }
import ./wording

pub data View { lesson_serial: Int, parts: List<Name>, phase: Phase, devices: List<Device> }

pub fn view_of(lesson: Lesson) -> View {
  View {
    lesson_serial: lesson.serial,
    parts: lesson.parts,
    phase: lesson.seating.phase,
    devices: lesson.seating.devices,
  }
}

// Returns the lines that bring a teacher from one view to the next. None means no lesson.
pub fn between(shown: View?, latest: View?) -> Text {
  if shown is some(before) and latest?.lesson_serial != before.lesson_serial {
    return "ENDED\n" + between(none, latest)
  }

  now = latest else return ""
  var lines = ""
  if shown?.phase != now.phase { lines.add("LESSON {now.phase.name} {now.parts.join(",")}\n") }
  for id, device in now.devices {
    if shown is some(before) and id < before.devices.size and before.devices[id] == device {
      continue
    }

    lines.add(device_line(id, device, now.parts))
  }

  lines
}

fn device_line(id: DeviceId, device: Device, parts: [Name]) -> Text {
  who = wording.who(id, device.group)
  role = wording.role(device.role, parts)
  room: Text = if device.room is some(number) { "{number}" } else { "-" }
  presence = if device.is_online { "online" } else { "away" }
  "DEVICE {who} {device.group.language} {role} {room} {presence}\n"
}
