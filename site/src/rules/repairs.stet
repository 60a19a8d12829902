// What each repair is worth, found by planning the morning again as if it were done.
import ../franchise/checks { Check }
import ../franchise/fixes { fix_for }
import ./plan { Decision, Plan }
import ./report { Report }

// `restores` is the rise in hourly takings. That's zero if the doors would still be shut, so
// `adds_to_menu` says how much closer the repair would bring them to opening. Both can be negative,
// since a dish that comes back reclaims its own machine from any that had moved there.
pub data Repair { key check: Check, restores: Int, adds_to_menu: Int, decision: Decision }

pub fn Repair.helps(self) -> Bool { @restores > 0 or @adds_to_menu > 0 }

pub fn essential_failures(report: Report) -> List<Check> {
  report.failures().filter(check => check.is_essential)
}

// The essential checks have to be fixed whatever they're worth, and no other repair earns anything
// before then. So the others are ranked on this report.
pub fn with_essentials_fixed(take report: Report) -> Report {
  report.failed.retain(check => not check.is_essential)
  report
}

// Every failed check's repair, with the best first. Of two that are worth the same, that's the
// quicker.
pub fn ranked_repairs(report: Report) -> List<Repair> {
  claim every check: Check {
    report.failed.has(check) == any repair in result { repair.check == check }
  }

  claim every repair in result {
    repair.restores == plan_after(report, repair.check).takings() - Plan(report).takings()
  }

  claim every repair in result { repair.restores <= result[0].restores }

  today = Plan(report)
  best_first(report.failures().map(check => appraise(check, today, plan_after(report, check))))
}

fn best_first(repairs: [Repair]) -> List<Repair> {
  claim is_permutation(result, repairs)
  claim every repair in result { repair.restores <= result[0].restores }

  repairs.sorted_by(
    repair => (-repair.restores, -repair.adds_to_menu, fix_for(repair.check).minutes)
  )
}

fn plan_after(report: Report, repaired: Check) -> Plan { Plan(report.after_repair(repaired)) }

fn appraise(check: Check, today: Plan, repaired: Plan) -> Repair {
  Repair {
    check,
    restores: repaired.takings() - today.takings(),
    adds_to_menu: repaired.sales - today.sales,
    decision: repaired.decision,
  }
}
