// An age whose cutoff never comes, so that only the twelve hours count.
fn Morning.age_without_cutoff(self, now: Moment) -> Age {
  Age { began_at: @began_at, now, cutoff: Moment.epoch() + 24h * 365 * 100 }
}

test "a repair is forgotten however its failure is lifted, and kept until then" {
  now = Clock.now()
  var morning = Morning(now, [:pests, :oven])
  for check in [Check.pests, :oven] {
    morning.change_repair(check, :estimate(5), morning.age_without_cutoff(now))
  }

  morning.set_failed(:pests, true)
  morning.set_passed(:pests, false)
  expect morning.schedule_at(morning.age_without_cutoff(now)).work(:pests).minutes == 5

  match each(0..3) {
    0 => morning.set_failed(:pests, false)
    1 => morning.set_passed(:pests, true)
    else => morning.mark_repaired(:pests)
  }

  // This is from a tab that hadn't heard.
  morning.change_repair(:pests, :start, morning.age_without_cutoff(now))
  expect morning.repairs.keys() == [:oven]
}
