// When the doors can open, and which repairs that takes.
import ../franchise/checks { Check }
import ./plan { Plan, can_open, can_still_open, the_plan_opens_if_any_can }
import ./repairs { supposing }
import ./report { Report }
import ./schedule { Schedule }
import ./timeline { due_by, is_due_by, next_due, outcome }

part proofs/opening

pub data Opening { at: Moment, needs: List<Check> }

// It's none if no opening is in sight.
pub fn soonest_opening(report: Report, schedule: Schedule) -> Opening? {
  // The time is true. The named repairs are counted on, are due by then, and open the doors.
  claim if result is some(opening) {
    report.is_current()
      and max(schedule.opens_at, schedule.now) <= opening.at < schedule.old_at
      and opens_with(report, opening.needs)
      and every check in opening.needs { is_due_by(check, opening.at, report, schedule) }
  }

  // It's the soonest. No choice of counted repairs opens the doors earlier, or at all if it's none.
  claim every moment: Moment {
    if max(schedule.opens_at, schedule.now) <= moment < (result?.at else schedule.old_at) {
      stays_shut(moment, report, schedule)
    }
  } by {
    no_choice_opens(report, schedule, moment)
  }

  claim if result is some(opening) {
    are_just_enough(opening.needs, due_by(report, schedule, opening.at), report, schedule)
  }

  at = try first_open(report, schedule)
  Opening { at, needs: needed_of(due_by(report, schedule, at), report, schedule) }
}

// These two say the same of the real sign, on a later report, and suppose nothing.
// A lead who confirms the named repairs and passes the checks that are left gets to open.
pub proof fn the_promise_is_kept(
  report: Report,
  schedule: Schedule,
  opening: Opening,
  later: Report,
) {
  require soonest_opening(report, schedule) == opening
  require later.has_all_of(report) and later.unchecked().is_empty()
  require every check in opening.needs { not later.failed.has(check) }
  claim Plan(later).is_open()

  can_still_open(supposing(report, opening.needs), later)
  the_plan_opens_if_any_can(later)
}

// A lead who waits for the time given, or gives up, misses no chance to open on the same answers.
pub proof fn no_chance_is_missed(
  report: Report,
  schedule: Schedule,
  moment: Moment,
  later: Report,
) {
  require schedule.first_minute()
    <= moment
    < (soonest_opening(report, schedule)?.at else schedule.old_at)
  require identical(later, Report { ..report, failed: later.failed, passed: later.passed })
  require every check in report.failed {
    later.failed.has(check) or is_due_by(check, moment, report, schedule)
  }

  claim not Plan(later).is_open()

  in_time = due_by(report, schedule, moment)
  prove stays_shut(moment, report, schedule)
  prove not opens_with(report, in_time)
  the_plan_opens_if_any_can(later)
  if can_open(later) { can_still_open(later, supposing(report, in_time)) }
}

fn first_open(report: Report, schedule: Schedule) -> Moment? {
  claim if result is some(found) {
    report.is_current()
      and schedule.first_minute() <= found < schedule.old_at
      and opens_with(report, due_by(report, schedule, found))
  }

  claim every moment: Moment {
    if schedule.first_minute() <= moment < (result else schedule.old_at) {
      not report.is_current() or not opens_with(report, due_by(report, schedule, moment))
    }
  }

  var at = schedule.first_minute()
  if not report.is_current() or at >= schedule.old_at { return none }

  while not would_open(report, due_by(report, schedule, at)) {
    invariant every moment: Moment {
      if schedule.first_minute() <= moment < at {
        not opens_with(report, due_by(report, schedule, moment))
      }
    }

    at = try next_due(report, schedule, at)
  }

  at
}

spec fn opens_with(report: Report, done: [Check]) -> Bool {
  opaque

  can_open(supposing(report, done))
}

spec fn stays_shut(moment: Moment, report: Report, schedule: Schedule) -> Bool {
  every chosen: List<Check> {
    if chosen.all(check => is_due_by(check, moment, report, schedule)) {
      not opens_with(report, chosen)
    }
  }
}

// None could be left out, and one that isn't started is there only if those under way won't do.
spec fn are_just_enough(
  needs: [Check],
  in_time: [Check],
  report: Report,
  schedule: Schedule,
) -> Bool {
  (every check in needs { is_needed(check, needs, report) })
    and (needs.all(check => schedule.is_under_way(check))
      or not opens_with(report, in_time.filter(check => schedule.is_under_way(check))))
}

spec fn is_needed(check: Check, needs: [Check], report: Report) -> Bool {
  not opens_with(report, needs.filter(other => other != check))
}

// Drops each repair that the doors can open without. Those that aren't started are tried first, and
// the latest first among them, so that what's left asks the least of the lead.
fn needed_of(enough: [Check], report: Report, schedule: Schedule) -> List<Check> {
  proved require opens_with(report, enough) and every check in enough { report.failed.has(check) }
  claim opens_with(report, result) and every check in result { enough.has(check) }
  claim are_just_enough(result, enough, report, schedule)

  latest_first = enough
    .filter(check => not check.is_essential)
    .sorted_by(check => schedule.now - schedule.due(check))
  not_started = latest_first.filter(check => not schedule.is_under_way(check))
  under_way = latest_first.filter(check => schedule.is_under_way(check))
  fewer = without_spare(enough, not_started, report)
  needs = without_spare(fewer, under_way, report)
  proof what_is_needed_stays_needed(report, needs, fewer)
  proof essentials_are_needed(report, needs)
  proof essentials_are_needed(report, fewer)
  proof under_way_will_not_do(report, schedule, enough, fewer)
  needs
}

// Each try costs a plan, and most repairs aren't needed, so this tries to drop many at once.
fn without_spare(enough: [Check], candidates: [Check], report: Report) -> List<Check> {
  proved require opens_with(report, enough)
  claim opens_with(report, result) and every check in result { enough.has(check) }
  claim every check in result {
    not candidates.has(check) or is_needed(check, result, report)
  }

  claim every check in enough { candidates.has(check) or result.has(check) }

  fewer = enough.filter(check => not candidates.has(check))
  if candidates.is_empty() or would_open(report, fewer) { return fewer }
  proof if candidates.size == 1 {
    more_repairs_never_hurt(report, enough.filter(other => other != candidates[0]), fewer)
  }

  if candidates.size == 1 { return enough.list() }

  half = candidates.size / 2
  halfway = without_spare(enough, candidates[..half], report)
  kept = without_spare(halfway, candidates[half..], report)
  proof what_is_needed_stays_needed(report, kept, halfway)
  kept
}

fn would_open(report: Report, done: [Check]) -> Bool {
  claim result == opens_with(report, done)

  outcome(report, done).decision is not :wait(_)
}
