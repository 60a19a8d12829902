// What the decision and the takings would be as the repairs come due.
import ../franchise/checks { Check }
import ./plan { Decision, Plan }
import ./repairs { supposing }
import ./report { Report }
import ./schedule { Schedule }

// `repairs` are those that came due since the line before.
pub data Line { key at: Moment, decision: Decision, takings: Int, repairs: List<Check> }

pub fn timeline(report: Report, schedule: Schedule) -> List<Line> {
  var at = schedule.first_minute()
  if not report.is_current() or at >= schedule.old_at { return [] }

  var lines: List<Line> = [line_at(report, schedule, at, none)]
  while next_due(report, schedule, at) is some(next) {
    last = lines[lines.size - 1]
    line = line_at(report, schedule, next, last.at)
    if line.takings != last.takings { lines.push(line) }
    at = next
  }

  lines
}

fn line_at(report: Report, schedule: Schedule, at: Moment, previous: Moment?) -> Line {
  done = due_by(report, schedule, at)
  Outcome { decision, takings } = outcome(report, done)
  repairs = done.filter(check => not (previous is some(then) and schedule.due(check) <= then))
  Line { at, decision, takings, repairs }
}

pub data Outcome { decision: Decision, takings: Int }

// What the sign would say with these repairs done. A failed essential check settles that without
// the work of a plan.
pub fn outcome(report: Report, done: [Check]) -> Outcome {
  if report.failed.any(check => check.is_essential and not done.has(check)) {
    return Outcome { decision: :wait(:essential_check), takings: 0 }
  }

  plan = Plan(supposing(report, done))
  Outcome { decision: plan.decision, takings: plan.takings() }
}

// The counted repairs that are due by then, in the checklist's order.
pub fn due_by(report: Report, schedule: Schedule, at: Moment) -> List<Check> {
  report.failures().filter(check => schedule.counts_on(check) and schedule.due(check) <= at)
}

pub fn next_due(report: Report, schedule: Schedule, after: Moment) -> Moment? {
  later =
    report.failures().filter(check => schedule.counts_on(check) and schedule.due(check) > after)
  later.map(check => schedule.due(check)).min()
}

pub fn uncounted(report: Report, schedule: Schedule) -> List<Check> {
  report.failures().filter(check => not schedule.counts_on(check))
}
