import ./samples { group }

fn expert(room: Room, part: Part, language: Str) -> Device {
  Device { group: Frozen.of(group("oak", language: language)), room, role: :expert(part) }
}

fn team(room: Room, language: Str) -> List<Device> {
  [expert(room, 0, language), expert(room, 1, language)]
}

fn rooms_after(take devices: List<Device>) -> List<Room> {
  give_to_all(edit devices)
  devices.filter_map(it => it.room)
}

test "nobody moves if each language has a home, or doesn't cover every part" {
  devices = team(1, "en") + team(2, "cy") + [expert(2, 0, "en"), expert(1, 1, "fr")]
  expect rooms_after(devices) == [1, 1, 2, 2, 2, 1]
}

test "experts change places where their rooms have no other" {
  devices = [expert(1, 0, "en"), expert(1, 1, "cy"), expert(2, 0, "cy"), expert(2, 1, "en")]
  expect rooms_after(copy devices[..]) == [1, 2, 2, 1]
}

test "a language shares a room if each is another's home, and its listeners come along" {
  listener = Device { ..expert(2, 0, "cy"), role: :listener }
  welsh: List<Device> = [expert(1, 0, "cy"), expert(1, 0, "cy"), expert(1, 0, "cy")]
  devices = team(1, "en") + team(2, "fr") + welsh + [expert(2, 1, "cy"), listener]
  expect rooms_after(devices) == [1, 1, 2, 2, 1, 1, 1, 1, 1]
}

test "the largest lesson can need a home for each of 1,000 languages" {
  set_time_limit(120s)
  devices = List.filled_by(2000, id => expert(id / 2, id % 2, "l{(id + 1) / 2 % 1000}"))
  rooms = rooms_after(devices)
  for n in 0..1000 { expect rooms[2 * n + 1] == rooms[(2 * n + 2) % 2000] }
  expect Set.of(rooms).size == 1000
}
