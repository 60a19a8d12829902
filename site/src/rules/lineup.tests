import ./helpers { failing }

fn with_marco_frying(report: Report) -> Lineup {
  var crew = Crew {}
  crew.posts[:marco] = :fry
  if not crew.is_trained(report) { panic("Marco has to be here") }
  Lineup(report, crew)
}

test "a backup can be filled exactly, but not one portion over" {
  var report = failing([:fryer_1])
  report.stock[:oil] = true
  stated = each(33, 34)
  report.spares[:spare_fryer] = stated
  var lineup = with_marco_frying(report)
  expect lineup.place(:onion_rings, :spare_fryer)
  expect lineup.place(:sweet_fries, :spare_fryer) == (stated == 34)
}

test "a dish needs its ingredients, an approved machine that works, and a cook" {
  var lineup = with_marco_frying(failing([:fryer_1, :delivery]))
  expect not lineup.place(:wings, :fryer_2)
  expect not lineup.place(:fries, :fryer_1)
  expect not lineup.place(:cobbler, :fryer_2)
  expect not lineup.place(:cobbler, :oven)
  expect lineup.place(:apple_pie, :fryer_2)
  expect not lineup.place(:apple_pie, :fryer_2)
  expect lineup.load(:fryer_2) == 12 and lineup.room(:fryer_2) == 68
}
