import ./helpers { failing, with_usual_crew }

test "the whole menu sells $897 of dishes and $740 of meals" {
  expect usual_sales == 1637
  expect hourly_sales(with_usual_crew(failing([]))) == 1637
}

test "a meal that loses its side and its drink needs a stand-in for each" {
  var report = failing([:fryer_1, :fountain])
  report.stock[:chips] = true
  expect lost_parts(with_usual_crew(report), :classic) == [:fries, :soda]
  expect meal_price(with_usual_crew(report), :classic) is none
  expect meal_price(with_usual_crew(report), :diner) == 14

  report.stock[:bottles] = true
  expect meal_price(with_usual_crew(report), :classic) == 10
}

expect percent_of_usual(818) == 49 and percent_of_usual(819) == 50
