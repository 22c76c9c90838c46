// Where each of a lesson's devices is. No other module can change that.
import ./device { Device, DeviceId, Group }

pub type Seating { pub readonly devices: List<Device> = [] }

pub fn Seating.new() -> Seating { Seating {} }

pub fn Seating.join(edit self, take group: Group) -> DeviceId {
  @devices.push(Device { group: Frozen.of(group) })
  @devices.size - 1
}

pub fn Seating.disconnect(edit self, id: DeviceId) { @devices[id].is_online = false }

pub fn Seating.reconnect(edit self, id: DeviceId) { @devices[id].is_online = true }
