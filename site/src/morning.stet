// The page's state: one saved report, and all that follows from it.
import json { Json }
import storage
import ./franchise/checks { Check }
import ./rules/plan { Plan }
import ./rules/report { Report }

data Morning { report: Report = Report {} }
Morning is Json

live saved = storage.slot("morning", Morning {})

pub live report = @saved.value.report
pub live plan = Plan(@report)

pub fn set_failed(check: Check, has_failed: Bool) {
  @saved.change(it => if has_failed {
    it.report.mark_failed(check)
  } else {
    it.report.mark_passed(check)
  })
}
