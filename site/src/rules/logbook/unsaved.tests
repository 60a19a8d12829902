test "joining loses an unsaved pass or opening time, but not an unsaved failure" {
  base = Morning(Clock.now(), [])
  var latest = copy base
  latest.set_failed(:oven, true)
  expect not latest.loses_changes_in_joining(base)
  if each(true, false) { latest.set_passed(:drains, true) } else { latest.record(:delay(5m)) }
  expect latest.loses_changes_in_joining(base)
}
