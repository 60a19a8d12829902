import test_tabs { css, open_blank_tab, open_tab, wait }
import time
import ./helpers { decision_after, essentials, slow_spare_decision }

with test_tabs

test "the crew is told of every change" {
  expect slow_spare_decision().texts(css(".huddle li")) == [
    "Move Priya from Salads to Fry.",
    "Move Sam from Counter to Salads.",
    "Move the fries to Fryer 2.",
    "Set up the countertop fryer, with the spare fryer oil, for the tenders, hot wings and sweet potato fries.",
    "Move the fried apple pie to the oven.",
    "Take the onion rings off the menu.",
    "Sell the Wing Basket at $12, with kettle chips instead of onion rings.",
    "Sell the Diner Special at $14, with kettle chips instead of onion rings.",
  ]
}

test "the summary that's copied has the decision, the best repair and the changes" {
  tab = decision_after(["Sam absent", "Shake machine failed"])
  tab.click("Copy a summary")
  expect tab.copied() == """
    Open with a shorter menu. You can make everything except the vanilla shake and malt shake.
    Report begun on 1 March 2027 at 9:00 AM.
    Follow-ups still to answer: 2.
    Failed: The shake machine is down.
    Failed: Sam is absent.
    Best repair: Restart the shake machine.
    - Take the vanilla shake and malt shake off the menu.
    - Stop selling the Diner Special.
    """
}

test "an old report's summary begins with a warning, even after it's been worked on" {
  decision_after(["Sam absent"]).close()
  wait(23h)
  tab = open_tab("/")
  for control in ["Open 5 minutes later", "Sam absent", "Decision", "Copy a summary"] {
    tab.click(control)
  }

  expect tab.copied() == """
    This report is from an earlier shift. Don't open on it.
    Keep the doors closed for now. Anything may have failed or run out since these checks were made. Start the checks again.
    Report begun on 1 March 2027 at 9:00 AM.
    """
}

test "a report grows old in a tab that's left open" {
  tab = decision_after(["Sam absent"])
  wait(12h - 1m)
  tab.click("Copy a summary")
  expect (tab.copied() else "").starts_with("Open with the full menu.")
  wait(2m)
  tab.click("Copy a summary")
  expect (tab.copied() else "").starts_with("This report is from an earlier shift.")
}

test "a sample's summary and printout say that it's a sample" {
  set_time_limit(120s)
  tab = open_tab("/")
  for control in ["No hot water", "Decision", "Copy a summary"] { tab.click(control) }
  expect (tab.copied() else "").starts_with("Sample")
  tab.set_printing(true)
  expect tab.screen().contains("Sample")
}

test "a real summary and printout give the local time at which the report was begun" {
  set_time_limit(120s)
  tab = open_blank_tab()
  tab.set_time_zone("Pacific/Auckland")

  // A test's clock starts in March 2027. This is 10:20 am on the next 8 January in Auckland, when
  // it's still the 7th in UTC.
  wait((time.parse("2028-01-07T21:20:30Z") else panic("that's a time")) - Clock.now())
  tab.visit("/")
  for name in essentials { tab.click("{name} passed") }
  wait(30m)
  for control in ["Oven failed", "Decision", "Copy a summary"] { tab.click(control) }
  tab.set_printing(true)
  for text in [tab.copied() else "", tab.screen()] {
    expect text.contains("Open with a shorter menu") and text.contains("8 January 2028 at 10:20")
    expect not text.lower_ascii().contains("sample")
  }
}

type FakePrinter {}

FakePrinter is Printer {
  fn print(self) {}
}

test "the print button asks for one printout" with Printer = FakePrinter {} {
  tab = decision_after([])
  tab.click("Print the plan")
  expect Printer.print.calls.size == 1
}

test "a printout has all of the plan and none of the controls, and fits the paper" {
  set_time_limit(120s)
  tab = slow_spare_decision()
  parts = [
    ".sign", "#grounds", ".figures li", ".job h3", ".worth", ".huddle li", ".load", ".board li",
  ]
  on_screen = parts.map(part => tab.texts(css(part)))
  expect on_screen.map(texts => texts.size) == [1, 1, 4, 2, 2, 8, 11, 24]
  expect tab.is_visible("Print the plan") and tab.is_visible("40 min to opening")

  tab.resize(700, 960)  // This fits within the margins of A4 or Letter.
  tab.set_printing(true)
  expect parts.map(part => tab.texts(css(part))) == on_screen
  expect not tab.is_visible(css("button")) and not tab.is_visible("40 min to opening")
  expect not tab.overflows_horizontally(css("html"))
}

test "a printout keeps every warning" {
  set_time_limit(120s)
  decision_after(["Hot water failed", "Marco absent"]).close()
  wait(23h)
  tab = open_tab("/")
  for control in ["Drains passed", "Decision"] { tab.click(control) }
  tab.set_printing(true)
  expect tab.is_visible("Not checked: Drains.")
  expect tab.texts(css(".notice p")) == [
    "This report is from an earlier shift.",
    "With 2 follow-ups still to answer, this counts only on what you've confirmed.",
  ]
  expect tab.texts(css(".sign span")) == ["an essential check failed"]
  expect tab.texts(css(".essential h3")) == ["Get the water heater running"]
  expect tab.is_visible("Not on sale: what the kitchen could make")

  tab.store(:unsent, "morning", "oops")
  expect tab.texts(css(".notice p")) == ["The saved report couldn't be read."]
  expect tab.is_visible("Keep the doors closed for now")
}
