// What a printout shows. test/printed_sheets checks how it breaks into sheets.
import test_tabs { css, open_blank_tab, open_tab, wait }
import time
import ../printer { Printer }
import ./helpers {
  clicking, decision_after, heater, pass_essentials, sample_decision, slow_spare_decision,
  store_text,
}

with test_tabs

type FakePrinter {}

FakePrinter is Printer {
  fn print(self) {}
}

test "the print button asks for one printout" with Printer = FakePrinter {} {
  tab = decision_after([])
  tab.click("Print the plan")
  expect Printer.print.calls.size == 1
}

test "a printout has all of the plan and none of the controls, and fits the paper" {
  set_time_limit(120s)
  tab = slow_spare_decision()
  parts = [
    ".sign", "#grounds", ".figures li", ".job h3", ".worth", ".huddle li", ".load", ".board li",
  ]
  on_screen = parts.map(part => tab.texts(css(part)))
  expect on_screen.map(texts => texts.size) == [1, 1, 4, 2, 2, 8, 11, 24]
  expect tab.is_visible("Print the plan") and tab.is_visible("40 min to opening")

  tab.resize(700, 960)  // This fits within the margins of A4 or Letter.
  tab.set_printing(true)
  expect parts.map(part => tab.texts(css(part))) == on_screen
  expect not tab.is_visible(css("button")) and not tab.is_visible("40 min to opening")
  expect not tab.overflows_horizontally(css("html"))
}

test "a printout has the forecast and each repair's state, and no fields" {
  set_time_limit(120s)
  tab = sample_decision("A rough Monday")
  clicking(tab, ["Under way: Call Theo in", "Not today: Repair the flat-top"])
  parts = [".opening-note", ".forecast", ".progress", ".needed"]
  on_screen = parts.map(part => tab.texts(css(part)))
  expect on_screen.map(texts => texts.size) == [1, 1, 4, 2] and tab.is_visible(css("input"))

  tab.resize(700, 960)
  tab.set_printing(true)
  expect parts.map(part => tab.texts(css(part))) == on_screen and not tab.is_visible(css("input"))
  expect tab.is_visible("Forecast made at 10:20 AM, for opening at 11:00 AM.")
  expect not tab.overflows_horizontally(css("html"))
}

test "a printout keeps every warning" {
  set_time_limit(120s)
  decision_after(["Hot water failed", "Marco absent"]).close()
  wait(23h)
  tab = open_tab("/")
  clicking(tab, ["Drains passed", "Decision"])
  tab.set_printing(true)
  expect tab.is_visible("Not checked: Drains.")
  expect tab.texts(css(".notice p")) == [
    "This report is from an earlier shift.",
    "With 2 follow-ups still to answer, this counts only on what you've confirmed.",
  ]
  expect tab.texts(css(".sign span")) == ["an essential check failed"]
  expect tab.texts(css(".essential h3")) == [heater]
  expect tab.is_visible("Not on sale: what the kitchen could make")

  store_text(tab, "oops")
  expect tab.texts(css(".notice p")) == ["The saved report couldn't be read."]
  expect tab.is_visible("Keep the doors closed for now")
}

test "a sample's summary and printout say that it's a sample" {
  set_time_limit(120s)
  tab = open_tab("/")
  clicking(tab, ["No hot water", "Decision", "Copy a summary"])
  expect (tab.copied() else "").starts_with("Sample")
  tab.set_printing(true)
  expect tab.screen().contains("Sample")
}

test "a real summary and printout give the local time at which the report was begun" {
  set_time_limit(120s)
  tab = open_blank_tab()
  tab.set_time_zone("Pacific/Auckland")

  // A test's clock starts in March 2027. This is 10:20 am on the next 8 January in Auckland, when
  // it's still the 7th in UTC.
  wait((time.parse("2028-01-07T21:20:30Z") else panic("that's a time")) - Clock.now())
  tab.visit("/")
  pass_essentials(tab)
  wait(30m)
  clicking(tab, ["Oven failed", "Decision", "Copy a summary"])
  tab.set_printing(true)
  for text in [tab.copied() else "", tab.screen()] {
    expect text.contains("Open with a shorter menu") and text.contains("8 January 2028 at 10:20")
    expect not text.lower_ascii().contains("sample")
  }
}
