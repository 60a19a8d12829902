// A cutoff that never comes, so that only the twelve hours count.
const far_off = Moment.epoch() + 24h * 365 * 100

test "a repair is forgotten however its failure is lifted, and kept until then" {
  now = Clock.now()
  var morning = Morning(now, [:pests, :oven])
  for check in [Check.pests, :oven] { morning.change_repair(check, :estimate(5), now, far_off) }
  morning.set_failed(:pests, true)
  morning.set_passed(:pests, false)
  expect morning.schedule_at(now, far_off).work(:pests).minutes == 5

  match each(0..3) {
    0 => morning.set_failed(:pests, false)
    1 => morning.set_passed(:pests, true)
    else => morning.mark_repaired(:pests)
  }

  morning.change_repair(:pests, :start, now, far_off)  // This is from a tab that hadn't heard.
  expect morning.repairs.keys() == [:oven]
}
