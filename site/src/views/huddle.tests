import test_tabs { css, open_blank_tab, open_tab, wait }
import time
import ./helpers {
  clicking, decision_after, heater, pass_essentials, sample_decision, slow_spare_decision,
  store_text,
}

with test_tabs

test "the crew is told of every change" {
  expect slow_spare_decision().texts(css(".huddle li")) == [
    "Move Priya from Salads to Fry.",
    "Move Sam from Counter to Salads.",
    "Move the fries to Fryer 2.",
    "Set up the countertop fryer, with the spare fryer oil, for the tenders, hot wings and sweet potato fries.",
    "Move the fried apple pie to the oven.",
    "Take the onion rings off the menu.",
    "Sell the Wing Basket at $12, with kettle chips instead of onion rings.",
    "Sell the Diner Special at $14, with kettle chips instead of onion rings.",
  ]
}

test "the summary that's copied has the decision, the best repair and the changes" {
  tab = decision_after(["Sam absent", "Shake machine failed"])
  tab.click("Copy a summary")
  expect tab.copied() == """
    Open with a shorter menu. You can make everything except the vanilla shake and malt shake.
    Report begun on 1 March 2027 at 9:00 AM.
    Follow-ups still to answer: 2.
    Failed: The shake machine is down.
    Failed: Sam is absent.
    Best repair: Restart the shake machine.
    Restart the shake machine: Not started, due at 10:30 AM.
    Call Sam in: Not started, due at 9:50 AM.
    - Take the vanilla shake and malt shake off the menu.
    - Stop selling the Diner Special.
    Forecast made at 9:00 AM, for opening at 9:40 AM.
    This is what to expect on the answers so far, if each repair is done when it's due.
    At 9:40 AM: Open with a shorter menu, $1,467 an hour.
    At 10:30 AM: Open with the full menu, $1,637 an hour. Due by then: Restart the shake machine; Call Sam in.
    """
}

test "a summary gives each repair's state, the forecast and when that was made" {
  tab = sample_decision("No hot water")
  tab.click("Under way: {heater}")
  wait(10m)
  tab.reload()
  clicking(tab, ["Decision", "Copy a summary"])
  expect (tab.copied() else "").cut_text("Before opening: ").1 == """
    Get the water heater running.
    Get the water heater running: Under way, due at 11:05 AM.
    Repair the oven: Not started, due at 11:45 AM.
    Forecast made at 10:30 AM, for opening at 11:00 AM.
    The doors can open at 11:05 AM, 5 minutes late.
    That needs: Get the water heater running (under way, due at 11:05 AM).
    This is what to expect on the answers so far, if each repair is done when it's due.
    At 11:00 AM: Wait, $0 an hour.
    At 11:05 AM: Open with a shorter menu, $1,541 an hour. Due by then: Get the water heater running.
    At 11:45 AM: Open with the full menu, $1,637 an hour. Due by then: Repair the oven.
    """

  tab.click("Not today: Repair the oven")
  wait(36m)
  tab.click("Copy a summary")
  expect (tab.copied() else "").cut_text("Before opening: ").1 == """
    Get the water heater running.
    Get the water heater running: Under way, and overdue since 11:05 AM.
    Repair the oven: Not today.
    Forecast made at 11:06 AM, for opening at 11:00 AM.
    No opening is in sight.
    The forecast can't count on: Get the water heater running (overdue); Repair the oven (not today).
    This is what to expect on the answers so far, if each repair is done when it's due. It leaves out any that's overdue, ruled out or not due until this report is old.
    At 11:06 AM: Wait, $0 an hour.
    """
}

test "an old report's summary begins with a warning, even after it's been worked on" {
  decision_after(["Sam absent"]).close()
  wait(23h)
  tab = open_tab("/")
  clicking(tab, ["Open 5 minutes later", "Sam absent", "Decision", "Copy a summary"])

  expect tab.copied() == """
    This report is from an earlier shift. Don't open on it.
    Keep the doors closed for now. Anything may have failed or run out since these checks were made. Start the checks again.
    Report begun on 1 March 2027 at 9:00 AM.
    """
}

test "a report grows old in a tab that's left open" {
  set_time_limit(120s)
  tab = decision_after(["Sam absent"])
  wait(12h - 1m)
  tab.click("Copy a summary")
  expect (tab.copied() else "").starts_with("Open with the full menu.")
  wait(2m)
  tab.click("Copy a summary")
  expect (tab.copied() else "").starts_with("This report is from an earlier shift.")
}

test "a sample's summary and printout say that it's a sample" {
  set_time_limit(120s)
  tab = open_tab("/")
  clicking(tab, ["No hot water", "Decision", "Copy a summary"])
  expect (tab.copied() else "").starts_with("Sample")
  tab.set_printing(true)
  expect tab.screen().contains("Sample")
}

test "a real summary and printout give the local time at which the report was begun" {
  set_time_limit(120s)
  tab = open_blank_tab()
  tab.set_time_zone("Pacific/Auckland")

  // A test's clock starts in March 2027. This is 10:20 am on the next 8 January in Auckland, when
  // it's still the 7th in UTC.
  wait((time.parse("2028-01-07T21:20:30Z") else panic("that's a time")) - Clock.now())
  tab.visit("/")
  pass_essentials(tab)
  wait(30m)
  clicking(tab, ["Oven failed", "Decision", "Copy a summary"])
  tab.set_printing(true)
  for text in [tab.copied() else "", tab.screen()] {
    expect text.contains("Open with a shorter menu") and text.contains("8 January 2028 at 10:20")
    expect not text.lower_ascii().contains("sample")
  }
}

type FakePrinter {}

FakePrinter is Printer {
  fn print(self) {}
}

test "the print button asks for one printout" with Printer = FakePrinter {} {
  tab = decision_after([])
  tab.click("Print the plan")
  expect Printer.print.calls.size == 1
}

test "a printout has all of the plan and none of the controls, and fits the paper" {
  set_time_limit(120s)
  tab = slow_spare_decision()
  parts = [
    ".sign", "#grounds", ".figures li", ".job h3", ".worth", ".huddle li", ".load", ".board li",
  ]
  on_screen = parts.map(part => tab.texts(css(part)))
  expect on_screen.map(texts => texts.size) == [1, 1, 4, 2, 2, 8, 11, 24]
  expect tab.is_visible("Print the plan") and tab.is_visible("40 min to opening")

  tab.resize(700, 960)  // This fits within the margins of A4 or Letter.
  tab.set_printing(true)
  expect parts.map(part => tab.texts(css(part))) == on_screen
  expect not tab.is_visible(css("button")) and not tab.is_visible("40 min to opening")
  expect not tab.overflows_horizontally(css("html"))
}

test "a printout has the forecast and each repair's state, and no fields" {
  set_time_limit(120s)
  tab = sample_decision("A rough Monday")
  clicking(tab, ["Under way: Call Theo in", "Not today: Repair the flat-top"])
  parts = [".outlook", ".forecast", ".progress", ".needed"]
  on_screen = parts.map(part => tab.texts(css(part)))
  expect on_screen.map(texts => texts.size) == [1, 1, 4, 2] and tab.is_visible(css("input"))

  tab.resize(700, 960)
  tab.set_printing(true)
  expect parts.map(part => tab.texts(css(part))) == on_screen and not tab.is_visible(css("input"))
  expect tab.is_visible("Forecast made at 10:20 AM, for opening at 11:00 AM.")
  expect not tab.overflows_horizontally(css("html"))
}

test "a printout keeps every warning" {
  set_time_limit(120s)
  decision_after(["Hot water failed", "Marco absent"]).close()
  wait(23h)
  tab = open_tab("/")
  clicking(tab, ["Drains passed", "Decision"])
  tab.set_printing(true)
  expect tab.is_visible("Not checked: Drains.")
  expect tab.texts(css(".notice p")) == [
    "This report is from an earlier shift.",
    "With 2 follow-ups still to answer, this counts only on what you've confirmed.",
  ]
  expect tab.texts(css(".sign span")) == ["an essential check failed"]
  expect tab.texts(css(".essential h3")) == [heater]
  expect tab.is_visible("Not on sale: what the kitchen could make")

  store_text(tab, "oops")
  expect tab.texts(css(".notice p")) == ["The saved report couldn't be read."]
  expect tab.is_visible("Keep the doors closed for now")
}
