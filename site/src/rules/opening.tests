import ../franchise/fixes { Minutes }
import ./helpers { Statement, Update, failing, nothing_started, report_of, scheduled, updated }
import ./logbook { Morning }
import ./timeline { timeline }
import ./plan { Plan }

// Times are in minutes from the start of the morning, which opens at 40.
fn brief(report: Report, schedule: Schedule) -> (Int, List<Check>)? {
  opening = try soonest_opening(report, schedule)
  ((opening.at - Moment.epoch()) / 1m, opening.needs)
}

test "two repairs that only help together are both needed, and one that's due by then isn't" {
  report = failing([:flat_top, :shake_machine, :delivery, :theo])
  expect brief(report, nothing_started) == some((50, [Check.delivery, :theo]))
  expect brief(report, scheduled([(:theo, :rule_out), (:flat_top, :rule_out)])) is none
}

test "a repair that's under way is preferred, if it's due in time" {
  report = failing([:june, :sam])
  for (minutes, needed) in [(40, Check.sam), (41, :june)] {
    sam = Minutes.of(minutes) else panic("that's in range")
    schedule = scheduled([(:sam, :estimate(sam)), (:sam, :start), (:june, :estimate(10))])
    expect brief(report, schedule) == some((40, [needed]))
  }
}

test "of two repairs that would open the doors, the one that leaves more time to start is named" {
  expect brief(failing([:june, :sam]), scheduled([(:sam, :estimate(5)), (:june, :estimate(10))]))
    == some((40, [Check.sam]))
}

test "checks that are left need no repair" {
  expect brief(Report {}, nothing_started) == some((40, List<Check>()))
}

// This confirms the repairs and passes the checks just as the page would.
fn opens_after(report: Report, repairs: [Check]) -> Bool {
  var real = Morning { ..Morning(Moment.epoch(), []), report }
  for check in report.unchecked() { real.set_passed(check, true) }
  for check in repairs { real.mark_repaired(check) }
  Plan(real.report).is_open()
}

test "the opening is the timeline's first, and the repairs that it names are just enough" (
  statements: List<Statement>,
  updates: List<Update>,
  skips_drains: Bool,
) {
  set_time_limit(120s)
  var report = report_of(statements)
  if skips_drains { report.passed.swap_remove(:drains) }
  schedule = updated(report, updates)
  first = timeline(report, schedule).first_where(line => line.takings > 0).map(line => line.at)
  found = soonest_opening(report, schedule)
  expect found?.at == first

  opening = found else return
  expect opens_after(report, opening.needs)
  in_time = due_by(report, schedule, opening.at)
  under_way = in_time.filter(check => schedule.is_under_way(check))
  for check in opening.needs {
    expect in_time.has(check)
    expect not opens_after(report, opening.needs.filter(other => other != check))
    expect under_way.has(check) or not opens_after(report, under_way)
  }
}
