import ./helpers { Statement, cold_fryer_morning, failing, morning }
import ./plan { Plan }

expect questions_for(failing([])) == []
expect questions_for(failing([:hot_water, :sam])) == []
expect questions_for(failing([:oven])) == []
expect questions_for(failing([:freezer])) == [:stock(:freezer), :reserve(:chips)]
expect questions_for(failing([:shake_machine])) == [:spare(:blender), :reserve(:bottles)]

test "answers lead to questions about the station that's left, and about oil" {
  expect questions_for(failing([:fryer_1, :marco]))
    == [:training(:fry), :spare(:spare_fryer), :reserve(:chips)]
  expect questions_for(cold_fryer_morning())
    == [:training(:fry), :training(:salads), :spare(:spare_fryer), :reserve(:oil), :reserve(:chips)]
}

// Answers each question from what the lead knows, until there are no more.
fn interview(known: Report) -> Report {
  var report = Report { failed: known.failed }
  while questions_for(report).first_where(question => not question.is_answered(report))
      is some(question) {
    match question {
      :stock(check) => for item in stock_behind(check) { report.stock[item] = known.has(item) }
      :training(station) => for person in candidates(report, station) {
        report.training[(person, station)] = known.can_work(person, station)
      }
      :spare(machine) => report.spares[machine] = known.spares[machine]
      :reserve(item) => report.stock[item] = known.has(item)
    }
  }

  report
}

test "nothing that's left unasked would have changed the plan" (statements: List<Statement>) {
  set_time_limit(120s)
  known = morning(statements)
  (asked, told_everything) = (Plan(interview(known)), Plan(known))
  expect asked.sales == told_everything.sales and asked.decision == told_everything.decision
}
