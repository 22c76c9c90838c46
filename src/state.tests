import tasks

test "an ended lesson leaves nothing behind, and its sessions can't touch the next one" {
  var state = State {}, tx = Tx.for_test()
  state.open(edit tx, "kim", ["roots", "leaves"])
  code = state.link(edit tx, "kim", "oak")
  session = state.join(edit tx, code, "en", ["ann"])
  state.end(edit tx, "kim")
  expect state.lessons.is_empty()
    and state.conversations.is_empty()
    and state.last_heard.times.is_empty()

  // The old connection hasn't run yet, and by now another device has its number.
  state.open(edit tx, "kim", ["roots", "leaves"])
  new_code = state.link(edit tx, "kim", "oak")
  expect state.join(edit tx, new_code, "en", ["bo"]).device == session.device
  state.start_study(edit tx, "kim")

  expect state.hear_from(session) fails :ended
  expect state.say(edit tx, session, "hello") fails :ended
  expect state.declare_ready(edit tx, session, "roots") fails :ended
  expect state.add_pupil(edit tx, session, "gus") fails :ended
  state.hang_up(edit tx, session)
  expect state.lessons.at("kim").seating.devices[0].is_studying()
}

test "an expert holds up a plain mix from exactly 12 seconds of silence" {
  var state = State {}, tx = Tx.for_test()
  state.open(edit tx, "kim", ["roots", "leaves"])
  code = state.link(edit tx, "kim", "oak")
  session = state.join(edit tx, code, "en", ["ann"])
  state.start_study(edit tx, "kim")
  state.declare_ready(edit tx, session, "roots")

  _ = tasks.sleep(11_999ms)
  expect state.mix(edit tx, "kim", is_forced: false) succeeds
  _ = tasks.sleep(1ms)
  expect state.mix(edit tx, "kim", is_forced: false) fails :unheard
}

test "adding a pupil neither delays a repair nor starts one" {
  var state = State {}, tx = Tx.for_test()
  state.open(edit tx, "kim", ["roots", "leaves"])
  code = state.link(edit tx, "kim", "oak")
  session = state.join(edit tx, code, "en", ["ann"])
  state.start_study(edit tx, "kim")

  _ = tasks.sleep(10s)
  state.add_pupil(edit tx, session, "gus")
  expect state.lessons_due(Clock.monotonic() + 5s) == ["kim"]

  state.repair(edit tx, "kim")
  state.add_pupil(edit tx, session, "hal")
  expect state.lessons_due(Clock.monotonic() + 1h).is_empty()
}

type Event = join | hang_up | come_back | replace_connection | remove_away | merge_away | mix

test "coming, going, a removal and a merge each start a repair, and a new connection doesn't" {
  var state = State {}, tx = Tx.for_test(), sessions = List<Session>()
  parts: List<Name> = ["roots", "leaves"]
  pupils: List<Name> = ["ann", "bo", "cy", "di"]
  state.open(edit tx, "kim", parts)
  code = state.link(edit tx, "kim", "oak")
  for pupil in pupils { sessions.push(state.join(edit tx, code, "en", [pupil])) }
  state.start_study(edit tx, "kim")
  for id, session in sessions { state.declare_ready(edit tx, session, parts[id % 2]) }
  state.mix(edit tx, "kim", is_forced: false)

  // Everyone in room 4 is away, and no repair is pending.
  for session in sessions[2..] { state.hang_up(edit tx, session) }
  state.repair(edit tx, "kim")
  event = each(Event.all)
  match event {
    :join => _ = state.join(edit tx, code, "en", ["ed"])
    :hang_up => state.hang_up(edit tx, sessions[0])
    :come_back => _ = state.resume(edit tx, sessions[2].key)
    :replace_connection => _ = state.resume(edit tx, sessions[0].key)
    :remove_away => state.remove(edit tx, "kim", 2)
    :merge_away => state.merge(edit tx, "kim", 4, 3)
    :mix => state.mix(edit tx, "kim", is_forced: false)
  }

  expect state.lessons_due(Clock.monotonic() + 14s).is_empty()
  expect state.lessons_due(Clock.monotonic() + 15s).is_empty()
    == (event is :replace_connection | :mix)
}
