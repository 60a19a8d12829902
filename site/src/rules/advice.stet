// What the page and the summary say to fix, and in what order.
import ../franchise/checks { Check }
import ./plan { Plan }
import ./repairs {
  Appraisal, Repair, essential_failures, ranked_repairs, still_to_do, supposing,
  with_essentials_fixed,
}
import ./sales { usual_sales }
import ./schedule { Schedule }

// No repair is in more than one of these three lists.
pub type Advice {
  // The essential repairs that are still to do.
  pub readonly essentials: List<Check>,
  // The repairs that are set to Not today, essential or not.
  pub readonly ruled_out: List<Check>,
  // The plan once the essentials have passed, which the other repairs are measured against.
  pub readonly baseline: Plan,
  pub readonly others: List<Repair> = [],
  pub readonly best: Repair? = none,
  // What all the others restore between them, if that's more than any one of them does.
  pub readonly together: Int? = none,
}

pub fn Advice.new(appraisal: Appraisal, schedule: Schedule) -> Advice {
  spec given = appraisal.report
  claim every check: Check {
    result.essentials.has(check)
      == (given.failed.has(check) and check.is_essential and not schedule.is_ruled_out(check))
  }

  claim every check: Check {
    result.ruled_out.has(check)
      == (given.failed.has(check)
        and schedule.is_ruled_out(check)
        and (check.is_essential or given.is_current()))
  }

  // Every other failure is ranked as if all the essentials had passed, unless the report is lost or
  // old.
  claim identical(result.baseline, Plan(with_essentials_fixed(given)))
  claim result.others == ranked_repairs(appraisal, schedule)
  claim every check: Check {
    (given.failed.has(check)
        and not check.is_essential
        and not schedule.is_ruled_out(check)
        and given.is_current())
      == any repair in result.others { repair.check == check }
  }

  // The best repair is the first, and never lowers the takings. It's left out only if none would
  // help.
  claim match result.best {
    some(best) => result.others.first() == best
      and best.restores >= 0
      and (best.restores > 0 or best.adds_to_menu > 0)
      and every repair in result.others { repair.restores <= best.restores }
    none => every repair in result.others { repair.restores == 0 and repair.adds_to_menu <= 0 }
  }

  // The total counts on no repair that's ruled out. If none is, it brings back the usual sales.
  spec safe_report = with_essentials_fixed(given)
  spec most = Plan(supposing(safe_report, still_to_do(safe_report, schedule))).takings()
  claim result.together is none or not result.ruled_out.is_empty() or most == usual_sales
  spec shortfall = most - Plan(safe_report).takings()
  claim result.together is none or result.together == shortfall
  claim (result.together is none)
    == (result.others.is_empty() or any repair in result.others { repair.restores >= shortfall })

  report = appraisal.report
  essentials = essential_failures(report).filter(check => not schedule.is_ruled_out(check))
  ruled_out = report.failures()
    .filter(check => schedule.is_ruled_out(check) and (check.is_essential or report.is_current()))
  safe = with_essentials_fixed(report)
  baseline = Plan(safe)
  others = ranked_repairs(appraisal, schedule)
  first = others.first() else return Advice { essentials, ruled_out, baseline }
  prove report.is_current() by { prove others.has(first) }
  prove every check: Check {
    not safe.failed.has(check) or ruled_out.has(check) or still_to_do(safe, schedule).has(check)
  }

  prove if ruled_out.is_empty() { supposing(safe, still_to_do(safe, schedule)).is_clean() }
  total = Plan(supposing(safe, still_to_do(safe, schedule))).takings() - baseline.takings()
  Advice {
    essentials,
    ruled_out,
    baseline,
    best: if first.helps() { first } else { none },
    together: if first.restores < total { total } else { none },
    others,
  }
}
