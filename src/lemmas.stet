// The counting argument that a mix relies on: with enough experts, a repair leaves no gap.
import ./device { Device, Part, Room }
import ./rules {
  can_teach, covers_every_part, has_enough_experts, has_spare, is_taught, lacks, wastes_no_spare,
}

// If a room lacked a part and no room had a spare, that part would have fewer experts than rooms.
pub proof fn enough_experts_leave_no_gap(
  devices: [Device],
  part_count: Int,
  first: Room,
  end: Room,
) {
  require wastes_no_spare(devices, Set(), part_count)
  require every it in devices {
    if it.is_online { it.room is some(room) and first <= room < end }
  }

  require every part in 0..part_count { has_enough_experts(devices, part, end - first) }
  claim covers_every_part(devices, part_count)

  prove every room: Room {
    every part: Part {
      if lacks(devices, part_count, room, part) {
        devices.count(it => can_teach(it, part)) < end - first
      }
    }
  } by {
    too_few_experts(devices, room, part, first, end)
  }
}

proof fn too_few_experts(devices: [Device], lacking: Room, part: Part, first: Room, end: Room) {
  require not has_spare(devices, Set(), part),
    not is_taught(devices, lacking, part),
    first <= lacking < end
  require every it in devices {
    if it.is_online { it.room is some(room) and first <= room < end }
  }

  claim devices.count(it => can_teach(it, part)) < end - first

  experts = devices.filter(it => can_teach(it, part))
  pigeonhole_in_range(experts, it => it.room else 0, first, end)
}
