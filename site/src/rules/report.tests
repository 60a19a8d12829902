import ./helpers { failing }

test "stock behind a failed check is missing until it's confirmed" {
  var report = failing([:freezer])
  expect report.has(:buns) and not report.has(:pastry)
  report.stock[:pastry] = true
  expect report.has(:pastry) and not report.has(:cut_potatoes)
}

test "a check that fails a second time puts its stock in doubt again" {
  var report = failing([:freezer])
  report.stock[:pastry] = true
  report.stock[:oil] = true
  report.mark_passed(:freezer)
  expect not report.stock.has(:pastry)
  report.set_failed(:freezer, true)
  expect not report.has(:pastry) and report.has(:oil)
}

test "a spare needs the lead's word and its supply, and never exceeds its rating" {
  var report = Report {}
  report.spares[:spare_fryer] = 45
  expect report.capacity(:spare_fryer) == 0
  report.stock[:oil] = true
  expect report.capacity(:spare_fryer) == 45
  report.spares[:spare_fryer] = 500
  expect report.capacity(:spare_fryer) == 60
  expect report.capacity(:press) == 0
}

test "a report reads back as it was saved" (report: Report) {
  expect json.try_decode<Report>(json.encode(report)) == Report { ..report, is_old: false }
}
