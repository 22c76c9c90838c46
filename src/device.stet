// A device, and the pupils who share it. Rooms hold devices and never single pupils, which is what
// keeps those pupils together.
import ./names { Name }

// A position in a lesson's list of devices. None is ever removed.
pub type DeviceId = Int

// Who is at a device. It's fixed when they join.
pub data Group { school: Name, language: Name, pupils: List<Name> }

pub data Device { group: Frozen<Group>, is_online: Bool = true }
