import ./helpers { Statement, cold_fryer_report, failing, nothing_started, report_of }
import ./plan { Plan }
import ./repairs { Appraisal, ranked_repairs }

expect questions_for(failing([])) == []
expect questions_for(failing([:hot_water, :sam])) == []
expect questions_for(failing([:oven])) == []
expect questions_for(failing([:freezer])) == [:stock(:freezer), :reserve(:chips)]
expect questions_for(failing([:shake_machine])) == [:spare(:blender), :reserve(:bottles)]

test "answers lead to questions about the station that's left, and about oil" {
  expect questions_for(failing([:fryer_1, :marco]))
    == [:training(:fry), :spare(:spare_fryer), :reserve(:chips)]
  expect questions_for(cold_fryer_report())
    == [:training(:fry), :training(:salads), :spare(:spare_fryer), :reserve(:oil), :reserve(:chips)]
}

test "someone who's absent is asked about only for a gap that would outlast their return" {
  expect questions_for(failing([:marco, :priya]))
    == [:training(:fry), :training(:salads), :reserve(:chips), :call_in(:fry), :call_in(:salads)]
  expect absent_candidates(failing([:marco, :priya]), :fry) == [:priya]
  expect absent_candidates(cold_fryer_report(), :salads) == []
}

// Answers each question from what the lead knows, until there are no more.
fn interview(known: Report) -> Report {
  var report = Report { failed: known.failed, passed: known.passed }
  while questions_for(report).first_where(question => not question.is_answered(report))
      is some(question) {
    match question {
      :stock(check) => for item in stock_behind(check) { report.stock[item] = known.has(item) }
      :training(station) => for person in candidates(report, station) {
        report.training[(person, station)] = known.can_work(person, station)
      }
      :call_in(station) => for person in absent_candidates(report, station) {
        report.training[(person, station)] = known.training.get((person, station)) == true
      }
      :spare(machine) => report.spares[machine] = known.spares[machine]
      :reserve(item) => report.stock[item] = known.has(item)
    }
  }

  report
}

fn expect_enough_questions(known: Report) {
  asked = interview(known)
  (plan, ideal) = (Plan(asked), Plan(known))
  expect plan.sales == ideal.sales and plan.decision == ideal.decision
  expect ranked_repairs(Appraisal(asked), nothing_started)
    == ranked_repairs(Appraisal(known), nothing_started)
}

test "nothing that's left unasked would have changed the plan or the repairs" (
  statements: List<Statement>,
) {
  set_time_limit(120s)
  expect_enough_questions(report_of(statements))
}

test "enough is asked when any three people are out, and the training file is right" {
  set_time_limit(120s)
  on_file =
    Person.all.flat_map(person => person.on_file.map(station => Statement.trained(person, station)))
  for first in Person.all {
    for second in Person.all[Int(first)..] {
      for third in Person.all[Int(second)..] {
        expect_enough_questions(
          report_of(on_file + [:absent(first), :absent(second), :absent(third)])
        )
      }
    }
  }
}
