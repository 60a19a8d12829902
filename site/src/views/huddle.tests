import test_tabs { css, wait }
import ./helpers { clicking, decision_after, heater, sample_decision, slow_spare_decision }

with test_tabs

test "the crew is told of every change" {
  expect slow_spare_decision().texts(css(".huddle li")) == [
    "Move Priya from Salads to Fry.",
    "Move Sam from Counter to Salads.",
    "Move the fries to Fryer 2.",
    "Set up the countertop fryer, with the spare fryer oil, for the tenders, hot wings and sweet potato fries.",
    "Move the fried apple pie to the oven.",
    "Take the onion rings off the menu.",
    "Sell the Wing Basket at $12, with kettle chips instead of onion rings.",
    "Sell the Diner Special at $14, with kettle chips instead of onion rings.",
  ]
}

test "the summary that's copied has the decision, the best repair and the changes" {
  tab = decision_after(["Sam absent", "Shake machine failed"])
  tab.click("Copy a summary")
  expect tab.copied() == """
    Open with a shorter menu. You can make everything except the vanilla shake and malt shake.
    Report begun on 1 March 2027 at 9:00 AM.
    Follow-ups still to answer: 2.
    Failed: The shake machine is down.
    Failed: Sam is absent.
    Best repair: Restart the shake machine.
    Restart the shake machine: Not started, due at 10:30 AM.
    Call Sam in: Not started, due at 9:50 AM.
    - Take the vanilla shake and malt shake off the menu.
    - Stop selling the Diner Special.
    Forecast made at 9:00 AM, for opening at 9:40 AM.
    This is what to expect on the answers so far, if each repair is done when it's due.
    At 9:40 AM: Open with a shorter menu, $1,467 an hour.
    At 10:30 AM: Open with the full menu, $1,637 an hour. Due by then: Restart the shake machine; Call Sam in.
    """
}

test "a summary gives each repair's state, the forecast and when that was made" {
  tab = sample_decision("No hot water")
  tab.click("Under way: {heater}")
  wait(10m)
  tab.reload()
  clicking(tab, ["Decision", "Copy a summary"])
  expect (tab.copied() else "").cut_text("Before opening: ").1 == """
    Get the water heater running.
    Get the water heater running: Under way, due at 11:05 AM.
    Repair the oven: Not started, due at 11:45 AM.
    Forecast made at 10:30 AM, for opening at 11:00 AM.
    The doors can open at 11:05 AM, 5 minutes late.
    That needs: Get the water heater running (under way, due at 11:05 AM).
    This is what to expect on the answers so far, if each repair is done when it's due.
    At 11:00 AM: Wait, $0 an hour.
    At 11:05 AM: Open with a shorter menu, $1,541 an hour. Due by then: Get the water heater running.
    At 11:45 AM: Open with the full menu, $1,637 an hour. Due by then: Repair the oven.
    """

  tab.click("Not today: Repair the oven")
  wait(36m)
  tab.click("Copy a summary")
  expect (tab.copied() else "").cut_text("Before opening: ").1 == """
    Get the water heater running.
    Get the water heater running: Under way, and overdue since 11:05 AM.
    Repair the oven: Not today.
    Forecast made at 11:06 AM, for opening at 11:00 AM.
    No opening is in sight.
    The forecast can't count on: Get the water heater running (overdue); Repair the oven (not today).
    This is what to expect on the answers so far, if each repair is done when it's due. It leaves out any that's overdue, ruled out or not due until this report is old.
    At 11:06 AM: Wait, $0 an hour.
    """
}
