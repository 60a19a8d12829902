// What the decision and the takings would be as the repairs come due.
import ../franchise/checks { Check }
import ./plan { Decision, Plan, can_open, the_plan_opens_if_any_can }
import ./repairs { supposing }
import ./report { Report }
import ./schedule { Schedule }

// `repairs` are those that came due since the line before.
pub data Line { key at: Moment, decision: Decision, takings: Int, repairs: List<Check> }

pub fn timeline(report: Report, schedule: Schedule) -> List<Line> {
  claim result.is_empty() == (not report.is_current() or schedule.first_minute() >= schedule.old_at)
  claim result.is_empty() or result[0].at == max(schedule.opens_at, schedule.now)
  claim every line in result {
    line.at < schedule.old_at and is_true(line, report, schedule)
  }

  claim every index in 0..result.size { follows_on(result, index, report, schedule) }

  // No change in the takings is left out.
  claim every index, line in result {
    holds_until(line, result.get(index + 1)?.at else schedule.old_at, report, schedule)
  }

  var at = schedule.first_minute()
  if not report.is_current() or at >= schedule.old_at { return [] }

  var lines: List<Line> = [line_at(report, schedule, at, none)]
  while next_due(report, schedule, at) is some(next) {
    invariant lines[lines.size - 1].at <= at < schedule.old_at
    invariant every index in 1..lines.size {
      holds_until(lines[index - 1], lines[index].at, report, schedule)
    }

    invariant holds_until(lines[lines.size - 1], at, report, schedule)
    invariant plan_at(report, schedule, at).takings == lines[lines.size - 1].takings

    proof nothing_changes_between(at, next, report, schedule)
    last = lines[lines.size - 1]
    line = line_at(report, schedule, next, last.at)
    if line.takings != last.takings { lines.push(line) }
    at = next
  }

  proof nothing_changes_between(at, schedule.old_at, report, schedule)
  lines
}

proof fn nothing_changes_between(from: Moment, to: Moment, report: Report, schedule: Schedule) {
  require every moment: Moment {
    if from <= moment < to {
      identical(due_by(report, schedule, moment), due_by(report, schedule, from))
    }
  }

  claim every moment: Moment {
    if from <= moment < to {
      plan_at(report, schedule, moment).takings == plan_at(report, schedule, from).takings
    }
  }
}

// What the sign would say with all the counted repairs that are due by then done.
pub spec fn plan_at(report: Report, schedule: Schedule, at: Moment) -> Outcome {
  opaque

  outcome(report, due_by(report, schedule, at))
}

spec fn is_true(line: Line, report: Report, schedule: Schedule) -> Bool {
  Outcome { decision: line.decision, takings: line.takings } == plan_at(report, schedule, line.at)
}

// A line is later than the one before, has other takings, and names what came due in between.
spec fn follows_on(lines: [Line], index: Int, report: Report, schedule: Schedule) -> Bool {
  line = lines[index]
  (index == 0 or (lines[index - 1].at < line.at and lines[index - 1].takings != line.takings))
    and every check: Check {
      line.repairs.has(check)
        == (is_due_by(check, line.at, report, schedule)
          and (index == 0 or schedule.due(check) > lines[index - 1].at))
    }
}

spec fn holds_until(line: Line, end: Moment, report: Report, schedule: Schedule) -> Bool {
  every moment: Moment {
    if line.at <= moment < end { plan_at(report, schedule, moment).takings == line.takings }
  }
}

pub spec fn is_due_by(check: Check, at: Moment, report: Report, schedule: Schedule) -> Bool {
  report.failed.has(check) and schedule.counts_on(check) and schedule.due(check) <= at
}

fn line_at(report: Report, schedule: Schedule, at: Moment, previous: Moment?) -> Line {
  claim result.at == at and is_true(result, report, schedule)
  claim every check: Check {
    result.repairs.has(check)
      == (is_due_by(check, at, report, schedule)
        and not (previous is some(then) and schedule.due(check) <= then))
  }

  done = due_by(report, schedule, at)
  Outcome { decision, takings } = outcome(report, done)
  repairs = done.filter(check => not (previous is some(then) and schedule.due(check) <= then))
  Line { at, decision, takings, repairs }
}

pub data Outcome { decision: Decision, takings: Int }

// What the sign would say with these repairs done. A failed essential check settles that without
// the work of a plan.
pub fn outcome(report: Report, done: [Check]) -> Outcome {
  claim if Plan(supposing(report, done)) returns supposed {
    result == Outcome { decision: supposed.decision, takings: supposed.takings() }
  }

  claim (result.decision is not :wait(_)) == can_open(supposing(report, done))

  if report.failed.any(check => check.is_essential and not done.has(check)) {
    return Outcome { decision: :wait(:essential_check), takings: 0 }
  }

  proof the_plan_opens_if_any_can(supposing(report, done))
  plan = Plan(supposing(report, done))
  Outcome { decision: plan.decision, takings: plan.takings() }
}

// The counted repairs that are due by then, in the checklist's order.
pub fn due_by(report: Report, schedule: Schedule, at: Moment) -> List<Check> {
  claim every check: Check { result.has(check) == is_due_by(check, at, report, schedule) }

  report.failures().filter(check => schedule.counts_on(check) and schedule.due(check) <= at)
}

pub fn next_due(report: Report, schedule: Schedule, after: Moment) -> Moment? {
  claim if result is some(due) { after < due < schedule.old_at }
  claim every moment: Moment {
    if after <= moment < (result else schedule.old_at) {
      identical(due_by(report, schedule, moment), due_by(report, schedule, after))
    }
  }

  later =
    report.failures().filter(check => schedule.counts_on(check) and schedule.due(check) > after)
  next = later.map(check => schedule.due(check)).min()
  prove every moment: Moment {
    if after <= moment < (next else schedule.old_at) {
      identical(due_by(report, schedule, moment), due_by(report, schedule, after))
    }
  } by {
    filter_same(
      report.failures(),
      check => schedule.counts_on(check) and schedule.due(check) <= moment,
      check => schedule.counts_on(check) and schedule.due(check) <= after,
    )
  }

  next
}

pub fn uncounted(report: Report, schedule: Schedule) -> List<Check> {
  claim every check: Check {
    result.has(check) == (report.failed.has(check) and not schedule.counts_on(check))
  }

  report.failures().filter(check => not schedule.counts_on(check))
}
