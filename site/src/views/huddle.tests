import test_tabs { css }
import ./helpers { cold_fryer_decision, decision_after }

with test_tabs

test "the crew is told of every change" {
  expect cold_fryer_decision().texts(css(".huddle li")) == [
    "Move Priya from Salads to Fry.",
    "Move Sam from Counter to Salads.",
    "Move the sweet potato fries to Fryer 2.",
    "Set up the countertop fryer, with the spare fryer oil, for the fries.",
    "Move the fried apple pie to the oven.",
    "Take the onion rings off the menu.",
    "Sell the Wing Basket at $12, with kettle chips instead of onion rings.",
    "Sell the Diner Special at $14, with kettle chips instead of onion rings.",
  ]
}

test "the summary that's copied has the decision, the best repair and the changes" {
  tab = decision_after(["Sam absent", "Shake machine failed"])
  tab.click("Copy a summary")
  expect tab.copied() == """
    Open with a shorter menu. You can make everything except the vanilla shake and malt shake.
    Follow-ups still to answer: 2.
    Failed: The shake machine is down.
    Failed: Sam is absent.
    Best repair: Restart the shake machine.
    - Take the vanilla shake and malt shake off the menu.
    - Stop selling the Diner Special.
    """
}
