test "a repair waits for 15 quiet seconds, but no more than a minute" {
  start = Clock.monotonic()
  var timer = RepairTimer()
  expect not timer.is_due(start + 1h)

  timer.disturb(start)
  expect not timer.is_due(start + 14s) and timer.is_due(start + 15s)

  for step in 1..=5 { timer.disturb(start + 10s * step) }
  expect not timer.is_due(start + 59s) and timer.is_due(start + 60s)
}

test "an unfinished repair stays due, but a new loss still gets its quiet time" {
  start = Clock.monotonic()
  var timer = RepairTimer()
  timer.disturb(start)
  timer.restart(is_unfinished: true)
  expect timer.is_due(start + 16s)

  timer.disturb(start + 2m)
  expect not timer.is_due(start + 134s) and timer.is_due(start + 135s)

  timer.restart(is_unfinished: false)
  expect not timer.is_due(start + 1h)
}
