// Helpers for the tests of the modules that seat devices.
import ./device { Device, Group, Room }
import ./names { Name }

pub fn name(text: Str) -> Name { Name.of(text) else panic("not a name") }

pub fn group(school: Str, pupils: Str = "ann", language: Str = "en") -> Group {
  Group {
    school: name(school),
    language: name(language),
    pupils: pupils.words().map(word => name(word)),
  }
}

// The connected devices in each room that has any.
pub fn rooms_of(devices: [Device]) -> List<List<Device>> {
  var rooms = Map<Room, List<Device>>()
  for it in devices {
    if it.is_online and it.room is some(room) { rooms.get_or_insert(room, []).push(it) }
  }

  rooms.values()
}
