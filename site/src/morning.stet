// The page's state: one saved report, and all that follows from it.
import json { Json }
import storage
import ./franchise/checks { Check }
import ./rules/plan { Plan }
import ./rules/questions { questions_for }
import ./rules/report { Portions, Report }
import ./franchise/kitchen { Machine, Person, Station, Stock }

data Morning { report: Report = Report {} }
Morning is Json

live saved = storage.slot("morning", Morning {})

pub live report = @saved.value.report
pub live plan = Plan(@report)
pub live questions = questions_for(@report)
pub live unanswered = @questions.filter(question => not question.is_answered(@report))

pub fn set_failed(check: Check, has_failed: Bool) {
  @saved.change(it => if has_failed {
    it.report.mark_failed(check)
  } else {
    it.report.mark_passed(check)
  })
}

pub fn answer_stock(answers: Map<Stock, Bool>) {
  @saved.change(it => {
    for item, is_good in answers { it.report.stock[item] = is_good }
  })
}

pub fn answer_training(station: Station, answers: Map<Person, Bool>) {
  @saved.change(it => {
    for person, is_trained in answers { it.report.training[(person, station)] = is_trained }
  })
}

pub fn answer_spare(machine: Machine, portions: Portions) {
  @saved.change(it => it.report.spares[machine] = portions)
}
