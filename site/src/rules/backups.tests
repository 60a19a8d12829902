import ./helpers { failing, with_usual_crew }

fn with_spare_fryer(take report: Report, portions: u8) -> Report {
  report.stock[:oil] = true
  report.spares[:spare_fryer] = Int(portions)
  report
}

test "a cold fryer's dishes are spread over the backups while their room lasts" {
  lineup = with_usual_crew(with_spare_fryer(failing([:fryer_1]), 60))
  expect Dish.all.filter(dish => not lineup.serves(dish)) == [:apple_pie]
  expect [Machine.fryer_2, :spare_fryer, :oven].map(machine => lineup.load(machine)) == [80, 54, 36]
}

test "a working machine gives up its own dishes for better sellers" {
  lineup = with_usual_crew(failing([:fryer_2]))
  expect not lineup.serves(:mac) and not lineup.serves(:cobbler)
  expect lineup.machines.get(:wings) == :oven and lineup.machines.get(:tenders) == :oven
}

test "two dishes get the room if together they outsell the best seller" {
  // The sandwich is worth $312 and takes 30. Tenders and wings are worth $324 and take 32.
  lineup = with_usual_crew(with_spare_fryer(failing([:fryer_2, :oven]), 32))
  expect lineup.serves(:tenders) and lineup.serves(:wings) and not lineup.serves(:crispy_sandwich)
}
