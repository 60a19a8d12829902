// What each repair is worth, found by planning the morning again as if it were done.
import ../franchise/checks { Check, essential_checks }
import ./plan { Decision, Plan, having_more_never_hurts }
import ./report { Report }
import ./schedule { Schedule }

// `restores` is the rise in hourly takings. That's zero if the doors would still be shut, so
// `adds_to_menu` says how much closer the repair would bring them to opening.
pub data Repair { key check: Check, restores: Int, adds_to_menu: Int, decision: Decision }

pub fn Repair.helps(self) -> Bool { @restores > 0 or (@restores == 0 and @adds_to_menu > 0) }

pub fn essential_failures(report: Report) -> List<Check> {
  claim every check: Check {
    result.has(check) == (report.failed.has(check) and check.is_essential)
  }

  report.failures().filter(check => check.is_essential)
}

// The report as it would be with these repairs confirmed, and the checks that are left passed.
pub fn supposing(report: Report, done: [Check]) -> Report {
  claim every check: Check {
    result.failed.has(check) == (report.failed.has(check) and not done.has(check))
      and result.passed.has(check) == (check.is_essential and not result.failed.has(check))
  }

  claim identical(result, Report { ..report, failed: result.failed, passed: result.passed })

  failed = report.failed.filter(check => not done.has(check))
  Report {
    ..report,
    failed,
    passed: Set.of(essential_checks.filter(check => not failed.has(check))),
  }
}

// The essential checks have to pass whatever they're worth, and no other repair earns anything
// before then. So the others are ranked on this report.
pub fn with_essentials_fixed(report: Report) -> Report {
  claim every check: Check {
    result.failed.has(check) == (report.failed.has(check) and not check.is_essential)
  }

  claim result.has_passed_essentials()
  claim identical(result, Report { ..report, failed: result.failed, passed: result.passed })

  supposing(report, essential_checks)
}

// The failed checks whose repairs haven't been ruled out.
pub fn still_to_do(report: Report, schedule: Schedule) -> List<Check> {
  claim every check: Check {
    result.has(check) == (report.failed.has(check) and schedule.work(check).progress != :not_today)
  }

  report.failures().filter(check => not schedule.is_ruled_out(check))
}

// What each repair is worth once the essentials have passed. That takes a plan for each, so it's
// kept apart from their order, which changes with the schedule and the clock.
pub type Appraisal { pub readonly report: Report, repairs: List<Repair> }
  claim every check: Check {
    (@report.is_current() and @report.failed.has(check) and not check.is_essential)
      == any repair in @repairs { repair.check == check }
  }
  claim @repairs.all_distinct(repair => repair.check)
  claim every repair in @repairs {
    is_rightly_valued(repair, with_essentials_fixed(@report)) and repair.restores >= 0
  }

pub fn Appraisal.new(report: Report) -> Appraisal {
  claim identical(result.report, report)

  if not report.is_current() { return Appraisal { report, repairs: [] } }
  safe = with_essentials_fixed(report)
  repairs = appraise_each(safe.failures(), safe)
  prove safe.failures().all_distinct(check => check)

  Appraisal { report, repairs }
}

// Every repair that's still to do and isn't essential, with the best first. Of two that are worth
// the same, that's the one that's due first.
pub fn ranked_repairs(appraisal: Appraisal, schedule: Schedule) -> List<Repair> {
  spec report = appraisal.report
  claim every check: Check {
    (report.is_current()
        and report.failed.has(check)
        and not check.is_essential
        and not schedule.is_ruled_out(check))
      == any repair in result { repair.check == check }
  }

  claim every repair in result { is_rightly_valued(repair, with_essentials_fixed(report)) }
  claim every repair in result { repair.restores >= 0 }
  claim result.all_distinct(repair => repair.check) and is_in_order(result, schedule)

  to_do = appraisal.repairs.filter(repair => not schedule.is_ruled_out(repair.check))
  prove to_do.all_distinct(repair => repair.check)
  ranked = best_first(to_do, schedule)
  proof permutation_distinct(ranked, to_do, repair => repair.check)
  ranked
}

pub spec fn is_rightly_valued(repair: Repair, report: Report) -> Bool {
  opaque

  (today, repaired) = (Plan(report), plan_after(report, repair.check))
  repair.restores == repaired.takings() - today.takings()
    and repair.adds_to_menu == repaired.sales - today.sales
    and repair.decision == repaired.decision
}

pub spec fn is_in_order(repairs: [Repair], schedule: Schedule) -> Bool {
  every at in 1..repairs.size { may_come_before(repairs[at - 1], repairs[at], schedule) }
}

spec fn may_come_before(earlier: Repair, later: Repair, schedule: Schedule) -> Bool {
  if earlier.restores != later.restores { return earlier.restores > later.restores }
  if earlier.adds_to_menu != later.adds_to_menu { return earlier.adds_to_menu > later.adds_to_menu }
  schedule.due(earlier.check) <= schedule.due(later.check)
}

fn best_first(repairs: [Repair], schedule: Schedule) -> List<Repair> {
  claim is_permutation(result, repairs)
  claim is_in_order(result, schedule)

  repairs.sorted_by(repair => (-repair.restores, -repair.adds_to_menu, schedule.due(repair.check)))
}

fn plan_after(report: Report, repaired: Check) -> Plan { Plan(report.after_repair(repaired)) }

fn appraise_each(checks: [Check], report: Report) -> List<Repair> {
  claim result.size == checks.size
  claim every at, check in checks { result[at].check == check }
  claim every repair in result { is_rightly_valued(repair, report) and repair.restores >= 0 }

  today = Plan(report)
  var repairs = List<Repair>()
  for at, check in checks {
    invariant repairs.size == at and every done in 0..at { repairs[done].check == checks[done] }
    invariant every repair in repairs { is_rightly_valued(repair, report) and repair.restores >= 0 }

    proof having_more_never_hurts(report, report.after_repair(check))
    repairs.push(appraise(check, today, plan_after(report, check)))
  }

  repairs
}

fn appraise(check: Check, today: Plan, repaired: Plan) -> Repair {
  Repair {
    check,
    restores: repaired.takings() - today.takings(),
    adds_to_menu: repaired.sales - today.sales,
    decision: repaired.decision,
  }
}
