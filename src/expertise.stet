// What a lesson's connected experts could cover, wherever they are now.
import ./device { Device, Part }
import ./rules { has_expert, has_own_experts }

pub fn taught_parts(devices: [Device]) -> List<Part> {
  claim every part: Part { result.has(part) == has_expert(devices, part) }

  var parts = Set<Part>()
  for id, it in devices {
    invariant every part: Part { parts.has(part) == has_expert(devices[..id], part) }

    if it.is_online and it.role is :expert(part) { parts.add(part) }
  }

  parts.keys()
}

// How many rooms these devices could give an expert on each of the parts.
pub fn rooms_covered(devices: [Device], parts: [Part]) -> Int {
  claim if not parts.is_empty() {
    (result > 0) == every part in parts { has_expert(devices, part) }
  }

  parts.map(part => devices.count(it => it.teaches(part))).min() else devices.size
}

// For each language whose own experts cover every part, how many rooms they can cover.
pub fn rooms_covered_by_language(devices: [Device]) -> Map<Text, Int> {
  claim if any part: Part { has_expert(devices, part) } {
    every language: Text { result.has(language) == has_own_experts(devices, language) }
  }

  parts = taught_parts(devices)
  by_language = devices.group_by(it => it.group.language)
  var counts = Map<Text, Int>()
  for language, speakers in by_language {
    invariant every done, _ in counts { has_own_experts(devices, done) }
    invariant every done, _ in by_language {
      _rest.has(done) or counts.has(done) or not has_own_experts(devices, done)
    }

    count = rooms_covered(speakers, parts)
    prove parts.is_empty() or (count > 0) == has_own_experts(devices, language)
    if count > 0 { counts[language] = count }
  }

  counts
}
