// A device, and the pupils who share it. Rooms hold devices and never single pupils, which is what
// keeps those pupils together.
import ./names { Name }
import ./rules { is_open }

// A position in a lesson's list of devices. One that's removed stays in the list, so that its
// number isn't used again.
pub type DeviceId = Int

// A position in a lesson's list of parts.
pub type Part = Int

// Rooms are numbered from 1, and a lesson never uses a number twice.
pub type Room = Int

// Who a teacher speaks to: one room, or all that are open.
pub type Audience = room(Room) | all_rooms

// Who is at a device. Pupils may be added to the end, and nothing else changes.
pub data Group { school: Name, language: Name, pupils: List<Name> }

pub type Role = listener | student(Part) | expert(Part)

// A device that's away keeps its room and its role, for when it comes back. One that's removed has
// neither, and is never online again.
pub data Device {
  group: Frozen<Group>,
  is_online: Bool = true,
  is_removed: Bool = false,
  room: Room? = none,
  role: Role = :listener,
}

pub fn Device.part(self) -> Part? {
  match @role {
    :listener => none
    :student(part) | :expert(part) => part
  }
}

pub fn Device.is_in(self, room: Room) -> Bool { @is_online and @room == room }

pub fn Device.speaks(self, language: Str) -> Bool { @group.language == language }

pub fn Device.is_studying(self) -> Bool { @is_online and @role is :student(_) }

pub fn Device.teaches(self, part: Part) -> Bool { @is_online and @role == :expert(part) }

pub fn online_ids(devices: [Device]) -> List<DeviceId> {
  claim every id: DeviceId {
    result.has(id) == (0 <= id < devices.size and devices[id].is_online)
  }

  List.filled_by(devices.size, id => id).filter(id => devices[id].is_online)
}

pub fn open_rooms(devices: [Device]) -> Set<Room> {
  claim every room: Room { result.has(room) == is_open(devices, room) }

  Set.of(devices.filter_map(it => it.room))
}
