import ./helpers { Statement, Update, failing, nothing_started, report_of, scheduled, updated }

// Times are in minutes from the start of the morning, which opens at 40.
fn brief(report: Report, schedule: Schedule) -> List<(Int, Int, List<Check>)> {
  timeline(report, schedule)
    .map(line => ((line.at - Moment.epoch()) / 1m, line.takings, line.repairs))
}

test "a repair that changes nothing gets no line, and is named in the next" {
  schedule = scheduled([(:sam, :estimate(45))])
  expect brief(failing([:oven, :sam]), schedule) == [(40, 1541, []), (75, 1637, [:oven, :sam])]
}

test "the first line is for now once it's past opening time, and leaves out what's overdue" {
  var schedule = scheduled([(:hot_water, :start)])
  schedule.now += 45m
  expect brief(failing([:hot_water]), schedule) == [(45, 1637, [:hot_water])]
  schedule.now += 1m
  expect brief(failing([:hot_water]), schedule) == [(46, 0, [])]
}

test "nothing is forecast for a lost or old report, or for a time when it will be old" {
  report = failing([:pests])
  expect brief(report, scheduled([(:pests, :estimate(719))]))
    == [(40, 0, []), (719, 1637, [:pests])]
  expect brief(report, scheduled([(:pests, :estimate(720))])) == [(40, 0, [])]
  expect brief(report, Schedule { ..nothing_started, opens_at: nothing_started.old_at }) == []
  expect brief(Report { ..report, is_lost: true }, nothing_started) == []
  expect brief(Report { ..report, is_old: true }, nothing_started) == []
}

// This lives through the morning a minute at a time, and confirms each repair as it comes due.
test "the timeline agrees with a slow model" (statements: List<Statement>, updates: List<Update>) {
  set_time_limit(120s)
  report = report_of(statements)
  schedule = updated(report, updates)
  now = (schedule.now - Moment.epoch()) / 1m

  var future = copy report, since = List<Check>(), expected = List<(Int, Int, List<Check>)>()
  for minute in now..720 {
    failures = future.failures()
    for check in failures {
      work = schedule.work(check)
      is_due = match work.progress {
        :not_started => minute == now + work.minutes
        :under_way(due) => due == Moment.epoch() + 1m * minute
        :not_today => false
      }

      if not is_due { continue }
      future.mark_passed(check)
      since.push(check)
    }

    if minute < 40 or (future.failures() == failures and not expected.is_empty()) { continue }
    takings = Plan(future).takings()
    if expected.last() is some(last) and last.1 == takings { continue }
    expected.push((minute, takings, Check.all.filter(check => since.has(check))))
    since = []
  }

  expect brief(report, schedule) == expected
}
