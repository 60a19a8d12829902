// What the page and the summary say to fix, and in what order.
import ../franchise/checks { Check }
import ./plan { Plan }
import ./repairs { Repair, essential_failures, ranked_repairs, with_essentials_fixed }
import ./report { Report }
import ./sales { usual_sales }

pub type Advice {
  pub readonly essentials: List<Check>,
  // The plan once the essentials have passed, which the other repairs are measured against.
  pub readonly baseline: Plan,
  pub readonly others: List<Repair> = [],
  pub readonly best: Repair? = none,
  // What all the others restore between them, if that's more than any one of them does.
  pub readonly together: Int? = none,
}

pub fn Advice.new(report: Report) -> Advice {
  claim every check: Check {
    result.essentials.has(check) == (report.failed.has(check) and check.is_essential)
  }

  // Every other failure is ranked as if all the essentials had passed, unless the report is lost or
  // old.
  claim identical(result.baseline, Plan(with_essentials_fixed(report)))
  claim not report.is_current() or result.others == ranked_repairs(with_essentials_fixed(report))
  claim every check: Check {
    (report.failed.has(check) and not check.is_essential and report.is_current())
      == any repair in result.others { repair.check == check }
  }

  // The best repair is the first, and never lowers the takings. It's left out only if none would
  // help.
  claim match result.best {
    some(best) => result.others.first() == best
      and best.restores >= 0
      and (best.restores > 0 or best.adds_to_menu > 0)
      and every repair in result.others { repair.restores <= best.restores }
    none => every repair in result.others {
      repair.restores < 0 or (repair.restores == 0 and repair.adds_to_menu <= 0)
    }
  }

  // A clean report takes the usual sales, by the claim of `Plan.new`.
  spec shortfall = usual_sales - Plan(with_essentials_fixed(report)).takings()
  claim result.together is none or result.together == shortfall
  claim (result.together is none)
    == (result.others.is_empty() or any repair in result.others { repair.restores >= shortfall })

  essentials = essential_failures(report)
  safe = with_essentials_fixed(report)
  baseline = Plan(safe)
  if not report.is_current() { return Advice { essentials, baseline } }

  others = ranked_repairs(safe)
  first = others.first() else return Advice { essentials, baseline }
  total = usual_sales - baseline.takings()
  Advice {
    essentials,
    baseline,
    best: if first.helps() { first } else { none },
    together: if first.restores < total { total } else { none },
    others,
  }
}
