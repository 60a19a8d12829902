import ./helpers {
  Statement, cold_fryer_report, crowded_oven_report, failing, nothing_started, report_of, scheduled,
}

fn ranking(report: Report, schedule: Schedule = nothing_started) -> List<(Check, Int)> {
  ranked_repairs(Appraisal(report), schedule).map(repair => (repair.check, repair.restores))
}

expect ranking(failing([])) == []
expect ranking(cold_fryer_report()) == [(:fryer_1, 36), (:marco, 0)]

test "a repair that opens the doors restores all that's then sold" {
  // Without shakes, $80 of them and $90 of Diner Specials go unsold.
  expect ranking(failing([:shake_machine, :marco])) == [(:marco, 1637 - 170), (:shake_machine, 0)]
}

test "of two repairs that are worth the same, the quicker comes first" {
  report = report_of([:out_of(:beef), :out_of(:pastry), :absent(:sam)])
  stocked = Report { ..report, stock: report_of([]).stock }
  expect ranking(stocked) == [(:delivery, 0), (:sam, 0), (:freezer, 0)]
}

test "of two repairs that are worth the same, a longer one comes first if it's due first" {
  report = failing([:june, :sam])
  var schedule = scheduled([(:sam, :estimate(35)), (:sam, :start), (:june, :estimate(10))])
  expect ranking(report, schedule: schedule) == [(:june, 1637), (:sam, 1637)]
  schedule.now += 26m
  expect ranking(report, schedule: schedule) == [(:sam, 1637), (:june, 1637)]
}

test "the other repairs are ranked as if the essential ones were done" {
  report = failing([:shake_machine, :pests, :hot_water])
  expect essential_failures(report) == [:hot_water, :pests]
  expect ranking(report) == [(:shake_machine, 170)]
}

test "restocking the oven's own dishes pushes out no better sellers" {
  // The oven keeps the tenders and the wings, which leave no room for the mac or the cobbler.
  expect ranking(crowded_oven_report()) == [(:marco, 462), (:prep, 0), (:freezer, 0)]
}

test "no repair lowers the takings or the sales" (statements: List<Statement>) {
  set_time_limit(120s)
  expect ranked_repairs(Appraisal(report_of(statements)), nothing_started)
    .all(repair => repair.restores >= 0 and repair.adds_to_menu >= 0)
}
