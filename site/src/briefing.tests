import ./rules/helpers { failing, nothing_started }

test "a closed restaurant's summary gives the crew nothing to sell" {
  expect summary(Plan(failing([:oven, :pests])), nothing_started, 0, "Begun today.").lines() == [
    "Keep the doors closed for now. There are signs of pests. Nothing is sold until every essential check passes.",
    "Begun today.",
    "Failed: There are signs of pests.",
    "Failed: The oven won't heat.",
    "Before opening: Have pest control clear the kitchen.",
  ]
}
