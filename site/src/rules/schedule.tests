import ./helpers { nothing_started }

// The water heater takes 45 minutes. Each change is made at a number of minutes into the morning,
// and this gives how the repair stands at minute `now`: when it's due, and whether it's overdue.
fn heater(changes: [(Int, Change)], now: Int) -> (Int?, Bool) {
  var schedule = copy nothing_started
  for (minute, change) in changes {
    schedule.now = Moment.epoch() + 1m * minute
    schedule.repairs[:hot_water] = schedule.changed(:hot_water, change)
  }

  schedule.now = Moment.epoch() + 1m * now
  due = (schedule.due(:hot_water) - Moment.epoch()) / 1m
  (
    if schedule.is_ruled_out(:hot_water) { none } else { some(due) },
    schedule.is_overdue(:hot_water),
  )
}

test "a repair slips until it's started, and is overdue once its minute has passed" {
  expect heater([], 100) == (some(145), false)
  expect heater([(10, :start)], 55) == (some(55), false)
  expect heater([(10, :start)], 56) == (some(55), true)
}

test "starting a repair that's under way doesn't put off its due time" {
  expect heater([(10, :start), (60, :start)], 60) == (some(55), true)
}

test "new minutes count from now for a repair that's under way, even if they're the same" {
  expect heater([(10, :start), (60, :estimate(20))], 70) == (some(80), false)
  expect heater([(10, :start), (60, :estimate(45))], 70) == (some(105), false)
}

test "a repair keeps its minutes from one state to the next" {
  expect heater([(0, :rule_out), (0, :estimate(20))], 5) == (none, false)
  expect heater([(0, :estimate(20)), (1, :rule_out), (2, :start)], 5) == (some(22), false)
  expect heater([(0, :start), (1, :estimate(20)), (30, :reset)], 40) == (some(60), false)
}
