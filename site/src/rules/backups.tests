import ./helpers { failing, with_usual_crew }

fn with_spare_fryer(take report: Report, portions: u8) -> Report {
  report.stock[:oil] = true
  report.spares[:spare_fryer] = Int(portions)
  report
}

test "a cold fryer's dishes are spread over the backups while their room lasts" {
  lineup = with_usual_crew(with_spare_fryer(failing([:fryer_1]), 60))
  expect lineup.machines.get(:fries) == :spare_fryer
  expect lineup.machines.get(:sweet_fries) == :fryer_2
  expect lineup.machines.get(:apple_pie) == :oven
  expect Dish.all.filter(dish => not lineup.serves(dish)) == [:onion_rings]
}

test "a working machine never gives up its own dishes for a better seller" {
  lineup = with_usual_crew(failing([:fryer_2]))
  expect lineup.serves(:mac) and lineup.serves(:cobbler)
  expect lineup.machines.get(:wings) == :oven and not lineup.serves(:tenders)
}

test "two dishes get the room if together they outsell the best seller" {
  // The sandwich is worth $312 and takes 30. Tenders and wings are worth $324 and take 32.
  lineup = with_usual_crew(with_spare_fryer(failing([:fryer_2, :oven]), 32))
  expect lineup.serves(:tenders) and lineup.serves(:wings) and not lineup.serves(:crispy_sandwich)
}
