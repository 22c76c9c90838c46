// How the protocol writes what both teachers and devices are told.
import ./device { DeviceId, Group, Role }
import ./names { Name }

// People count devices from 1.
pub fn device_number(id: DeviceId) -> Int { id + 1 }

// For example, "3 oak ann,bo".
pub fn who(id: DeviceId, group: Group) -> Text {
  "{device_number(id)} {group.school} {group.pupils.join(",")}"
}

pub fn role(role: Role, parts: [Name]) -> Text {
  match role {
    :listener => "listener"
    :student(part) => "student:{parts[part]}"
    :expert(part) => "expert:{parts[part]}"
  }
}
