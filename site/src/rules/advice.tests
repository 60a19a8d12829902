import ./helpers { failing, nothing_started, scheduled }

test "a repair that's ruled out is listed apart, and left out of the total" {
  report = failing([:fryer_1, :oven, :fountain])
  expect Advice(Appraisal(report), nothing_started).together == 1637
  advice = Advice(Appraisal(report), scheduled([(:fryer_1, :rule_out)]))
  expect advice.ruled_out == [:fryer_1]
  expect advice.others.map(repair => repair.check) == [:fountain, :oven]
  expect advice.best?.restores == 1007 and advice.together == 1265
}

test "a repair that's ruled out is never the best, even if nothing else would help" {
  report = failing([:fryer_1, :marco])
  expect Advice(Appraisal(report), nothing_started).best?.check == :marco
  advice = Advice(Appraisal(report), scheduled([(:marco, :rule_out)]))
  expect advice.best is none and advice.together is none
}

test "an essential repair that's ruled out is listed apart, and only there" {
  advice = Advice(Appraisal(failing([:pests])), scheduled([(:pests, :rule_out)]))
  expect advice.essentials == [] and advice.ruled_out == [:pests]
}
