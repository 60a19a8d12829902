import messages
import ./rules/helpers { failing, nothing_started, scheduled }
import ./rules/opening { soonest_opening }
import ./rules/timeline { timeline }

with Intl = messages.English {}

test "a closed restaurant's summary gives the crew nothing to sell" {
  report = failing([:oven, :pests])
  (opening, lines) = (soonest_opening(report, nothing_started), timeline(report, nothing_started))
  text =
    summary(Plan(report), Appraisal(report), nothing_started, opening, lines, 0, "Begun today.")

  // Outside a browser, each time comes with its zone.
  expect text.replace(" UTC", "").lines() == [
    "Keep the doors closed for now. There are signs of pests. Nothing is sold until every essential check passes.",
    "Begun today.",
    "Failed: There are signs of pests.",
    "Failed: The oven won't heat.",
    "Before opening: Have pest control clear the kitchen.",
    "Have pest control clear the kitchen: Not started, due at 4:00 AM.",
    "Repair the oven: Not started, due at 1:15 AM.",
    "Forecast made at 12:00 AM, for opening at 12:40 AM.",
    "The doors can open at 4:00 AM, 3 hours 20 minutes late.",
    "That needs: Have pest control clear the kitchen (start by 12:00 AM).",
    "This is what to expect on the answers so far, if each repair is done when it's due.",
    "At 12:40 AM: Wait, $0 an hour.",
    "At 4:00 AM: Open with the full menu, $1,637 an hour. Due by then: Have pest control clear the kitchen; Repair the oven.",
  ]
}

test "an essential repair that's ruled out still has to be made before opening" {
  report = failing([:hot_water, :drains, :oven])
  lines = repair_lines(Appraisal(report), scheduled([(:hot_water, :rule_out)]))
  expect lines.map(line => line.replace(" UTC", "")) == [
    "Before opening: Get the water heater running.",
    "Before opening: Have the drain cleared.",
    "Have the drain cleared: Not started, due at 1:30 AM.",
    "Repair the oven: Not started, due at 1:15 AM.",
    "Get the water heater running: Not today.",
  ]
}
