import ./samples { group, rooms_of }

fn expert(room: Room, part: Part, pupils: Str = "ann", language: Str = "en") -> Device {
  Device { group: Frozen.of(group("oak", pupils, language)), room, role: :expert(part) }
}

fn rooms_after_repair(
  take devices: List<Device>,
  part_count: Int,
  overdue: [DeviceId] = [],
) -> List<Room> {
  repair(edit devices, Set.of(overdue), part_count)
  devices.filter_map(it => it.room)
}

test "two experts on one device aren't a spare" {
  expect rooms_after_repair([expert(1, 0, "ann bo"), expert(2, 1)], 2) == [1, 2]
}

test "an expert who is away is no cover, and a room with nobody in it lacks nothing" {
  devices = [
    expert(1, 0),
    Device { ..expert(1, 0), is_online: false },
    expert(2, 1),
    Device { ..expert(3, 1), is_online: false },
  ]
  expect gaps(devices, 2) == [Gap { room: 1, part: 1 }, Gap { room: 2, part: 0 }]
  expect rooms_after_repair(copy devices[..], 2) == [1, 1, 2, 3]
}

test "an overdue expert is neither moved nor counted on, and holds up no other spare" {
  pair: List<Device> = [expert(1, 0), expert(1, 0), expert(2, 1)]
  expect rooms_after_repair(pair, 2, overdue: [each(0, 1)]) == [1, 1, 2]
  expect rooms_after_repair(pair + [expert(1, 0)], 2, overdue: [1]) == [1, 1, 2, 2]
}

test "a room where everyone is overdue gets no spare, and leaves it for one that's responsive" {
  devices: List<Device> = [expert(1, 0), expert(1, 0), expert(2, 1)]
  expect rooms_after_repair(devices, 2, overdue: [2]) == [1, 1, 2]
  expect rooms_after_repair(devices + [expert(3, 1)], 2, overdue: [2]) == [1, 3, 2, 3]
  expect rooms_after_repair(devices + [expert(2, 1)], 2, overdue: [2]) == [1, 2, 2, 2]
}

test "the spare with the fewest pupils moves" {
  expect rooms_after_repair([expert(1, 0), expert(1, 0, "bo cy"), expert(2, 1)], 2) == [2, 1, 2]
}

test "a scarce spare goes to the room that it makes whole" {
  devices: List<Device> = [expert(1, 0), expert(1, 0), expert(2, 1), expert(3, 1), expert(3, 2)]
  expect rooms_after_repair(devices, 3) == [1, 3, 2, 3, 3]
}

test "a spare goes where its language is spoken, or else to any room that needs it" {
  welsh = expert(1, 0, language: "cy")
  expect rooms_after_repair([welsh, welsh, expert(2, 1), expert(3, 1, language: "cy")], 2)
    == [1, 3, 2, 3]
  expect rooms_after_repair([welsh, welsh, expert(2, 1)], 2) == [1, 2, 2]
}

test "a spare leaves an expert in its language behind, or nobody who speaks it, if any can" {
  english = expert(1, 0)
  welsh = expert(1, 0, "bo cy", language: "cy")
  listener = Device { ..english, role: :listener }
  gap = expert(2, 1, language: "fr")
  expect rooms_after_repair([english, welsh, gap, listener], 2) == [1, 2, 2, 1]

  // A listener who is overdue may still be there, and one who is away isn't.
  expect rooms_after_repair([english, welsh, gap, listener], 2, overdue: [3]) == [1, 2, 2, 1]
  expect rooms_after_repair([english, welsh, gap, Device { ..listener, is_online: false }], 2)
    == [2, 1, 2, 1]

  // Another English expert only counts if they're responsive.
  devices: List<Device> = [english, welsh, gap, listener, expert(1, 0, "di ed")]
  expect rooms_after_repair(devices, 2) == [2, 1, 2, 1, 1]
  expect rooms_after_repair(devices, 2, overdue: [4]) == [1, 2, 2, 1, 1]
}

test "once a repair has taken one of two experts in a language, it leaves the other" {
  devices: List<Device> = [
    expert(1, 0),
    expert(1, 0),
    expert(1, 0, language: "cy"),
    expert(1, 1),
    expert(2, 0, "bo cy"),
    expert(2, 0, "di ed"),
    expert(2, 1),
    expert(3, 1),
    expert(4, 1),
  ]
  expect rooms_after_repair(devices, 2) == [1, 3, 1, 1, 2, 4, 2, 3, 4]
}

// Three parts in three rooms, so that devices often meet. Part 3 stands for a listener.
type SampleRoom = Int where 1 <= it <= 3
type SamplePart = Int where 0 <= it <= 3
data Sample { room: SampleRoom, part: SamplePart, is_welsh: Bool, is_online: Bool }

fn Sample.device(self) -> Device {
  it = expert(@room, @part, language: if @is_welsh { "cy" } else { "en" })
  Device { ..it, is_online: @is_online, role: if @part == 3 { :listener } else { it.role } }
}

fn plain_gaps(devices: [Device]) -> List<Gap> {
  var found = List<Gap>()
  for room in 1..=3 {
    members = devices.filter(it => it.is_online and it.room == room)
    for part in 0..3 {
      if members.size > 0 and members.all(it => it.role != :expert(part)) {
        found.push(Gap { room, part })
      }
    }
  }

  found
}

test "a repair leaves the fewest gaps that it could, for one move each" (samples: List<Sample>) {
  before = samples.map(sample => sample.device())
  var after = copy before
  repair(edit after, Set(), 3)
  expect gaps(before, 3) == plain_gaps(before) and gaps(after, 3) == plain_gaps(after)
  expect plain_gaps(after).all(gap => plain_gaps(before).has(gap))

  for part in 0..3 {
    experts = before.count(it => it.is_online and it.role == :expert(part))
    expect plain_gaps(after).count(gap => gap.part == part)
      == max(rooms_of(before).size - experts, 0)
  }

  moves = List.filled_by(before.size, id => before[id] != after[id]).count(has_moved => has_moved)
  expect moves == plain_gaps(before).size - plain_gaps(after).size
}
