test "a report is old once the clock is twelve hours from it, either way" {
  now = Clock.now()
  ages = [-24h * 3650, -12h, -1m, 0s, 12h - 1s, 12h]
  expect ages.map(age => Morning(now - age, []).age_without_cutoff(now).is_old())
    == [true, true, false, false, false, true]
}

test "a report is old at its cutoff, if that comes before its twelve hours are up" {
  now = Clock.now()
  expect [now - 1s, now, now + 1s].map(cutoff => Age { began_at: now - 1h, now, cutoff }.is_old())
    == [true, true, false]
}
