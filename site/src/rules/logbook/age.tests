test "a report is stale once the clock is twelve hours from it, either way" {
  now = Clock.now()
  ages = [-24h * 3650, -12h, -1m, 0s, 12h - 1s, 12h]
  expect ages.map(age => Morning(now - age, []).is_stale(now, far_off))
    == [true, true, false, false, false, true]
}

test "a report is stale at its cutoff, if that comes before its twelve hours are up" {
  now = Clock.now()
  expect [now - 1s, now, now + 1s].map(cutoff => Morning(now - 1h, []).is_stale(now, cutoff))
    == [true, true, false]
}
