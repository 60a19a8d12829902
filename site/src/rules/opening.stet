// When the doors can open, and which repairs that takes.
import ../franchise/checks { Check }
import ./report { Report }
import ./schedule { Schedule }
import ./timeline { due_by, next_due, outcome }

pub data Opening { at: Moment, needs: List<Check> }

// It's none if no opening is in sight.
pub fn soonest_opening(report: Report, schedule: Schedule) -> Opening? {
  var at = schedule.first_minute()
  if not report.is_current() or at >= schedule.old_at { return none }

  while not would_open(report, due_by(report, schedule, at)) {
    at = try next_due(report, schedule, at)
  }

  Opening { at, needs: needed_of(due_by(report, schedule, at), report, schedule) }
}

// Drops each repair that the doors can open without. Those that aren't started are tried first, and
// the latest first among them, so that what's left asks the least of the lead.
fn needed_of(enough: [Check], report: Report, schedule: Schedule) -> List<Check> {
  latest_first = enough
    .filter(check => not check.is_essential)
    .sorted_by(check => schedule.now - schedule.due(check))
  not_started = latest_first.filter(check => not schedule.is_under_way(check))
  under_way = latest_first.filter(check => schedule.is_under_way(check))
  without_spare(without_spare(enough, not_started, report), under_way, report)
}

// Each try costs a plan, and most repairs aren't needed, so this tries to drop many at once.
fn without_spare(enough: [Check], candidates: [Check], report: Report) -> List<Check> {
  fewer = enough.filter(check => not candidates.has(check))
  if candidates.is_empty() or would_open(report, fewer) { return fewer }
  if candidates.size == 1 { return enough.list() }

  half = candidates.size / 2
  without_spare(without_spare(enough, candidates[..half], report), candidates[half..], report)
}

fn would_open(report: Report, done: [Check]) -> Bool {
  outcome(report, done).decision is not :wait(_)
}
