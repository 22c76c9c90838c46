test "a repair waits for 15 quiet seconds, but no more than a minute" {
  start = Clock.monotonic()
  var timer = RepairTimer()
  expect not timer.is_due(start + 1h)

  timer.disturb(start)
  expect not timer.is_due(start + 14s) and timer.is_due(start + 15s)

  for step in 1..=5 { timer.disturb(start + 10s * step) }
  expect not timer.is_due(start + 59s) and timer.is_due(start + 60s)
}
