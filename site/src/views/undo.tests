// Undo, after Start over or a sample has replaced the report.
import test_tabs { css, open_tab, wait }
import ./helpers { checks_after, clicking, come_back_at, failures, store_text, stored_text }

with test_tabs

test "starting over can be undone, even if it's pressed twice" {
  tab = open_tab("/")
  tab.click("Cold fryer, absent cook")
  tab.double_click("Start over")
  expect not tab.is_checked("Fryer 1 failed")
  tab.click("Undo")
  expect tab.is_checked("Fryer 1 failed") and tab.is_checked("Marco absent")
  expect tab.texts(css(".tally")) == ["2 failed · 3 to answer"]
}

test "Undo doesn't erase a failure that was reported afterward" {
  tab = open_tab("/")
  tab.click("Oven failed")
  tab.click("Start over")
  tab.click("Pest check failed")
  tab.click("Undo")
  expect tab.is_checked("Pest check failed")
  expect tab.is_visible("The new report has changed since then, so it was kept.")
}

test "Undo is refused after a pass, even one that was taken back" {
  tab = open_tab("/")
  clicking(tab, ["Oven failed", "Start over", "Drains passed"])
  is_kept = each(true, false)
  if not is_kept { tab.click("Drains passed") }
  tab.click("Undo")
  expect tab.is_checked("Drains passed") == is_kept and not tab.is_checked("Oven failed")
}

test "Undo doesn't erase a failure from another tab, which this one slept through" {
  other = open_tab("/")
  other.click("Pest check failed")
  with_pests = stored_text(other)
  other.close()

  tab = open_tab("/")
  tab.click("Cold fryer, absent cook")
  tab.click("Replace it")
  wait(1m)
  tab.click("Start over")
  store_text(tab, with_pests, is_heard: false)
  tab.click("Undo")
  tab.reload()
  expect tab.is_checked("Pest check failed")
}

test "Undo doesn't erase a failure that a second Start over has put aside" {
  (first, second) = (open_tab("/"), open_tab("/"))
  first.click("Oven failed")
  first.click("Start over")
  second.click("Pest check failed")
  second.click("Start over")
  first.click("Undo")
  second.click("Undo")
  expect failures(first) == ["Pest check"]
}

test "Undo doesn't erase a failure that was marked again, though the sample had it too" {
  tab = open_tab("/")
  tab.click("Sam absent")
  clicking(tab, ["No hot water", "Replace it", "Hot water failed", "Hot water failed", "Undo"])

  expect tab.is_checked("Hot water failed")
}

test "Undo brings back the report that was saved, even if this tab hadn't heard of it" {
  other = open_tab("/", browser: "other")
  other.click("Pest check failed")

  tab = open_tab("/")
  tab.click("Oven failed")
  store_text(tab, stored_text(other), is_heard: false)
  tab.click("Start over")
  tab.click("Undo")
  expect failures(tab) == ["Pest check"]
}

test "a report that grew old while it was put aside is old when Undo brings it back" {
  tab = come_back_at(checks_after([], at: "2027-03-02T04:30:00Z"), "2027-03-02T09:59:55Z")
  expect tab.texts(css(".sign")) == ["Open with the full menu"]  // It's five seconds to 4:00 am.
  tab.click("Start over")
  wait(7s)
  tab.click("Undo")
  expect tab.texts(css(".sign")) == ["Wait the checks are out of date"]
  expect tab.is_visible("Same as last time")
}

test "Undo isn't offered for a blank report, and isn't refused for a new opening time" {
  tab = open_tab("/")
  tab.click("Start over")
  expect not tab.is_visible("Undo")
  clicking(tab, ["Oven failed", "Start over", "Open 5 minutes later", "Undo"])
  expect failures(tab) == ["Oven"] and tab.value("Opening time") == "09:40"
}

test "Undo is refused once a follow-up has been answered" {
  tab = open_tab("/")
  clicking(tab, ["Oven failed", "Cold fryer, absent cook", "Replace it"])
  clicking(tab, ["Next: Follow-ups", "Confirm training", "Undo"])
  expect tab.is_visible("The new report has changed since then, so it was kept.")
  tab.click("Checks")
  expect failures(tab) == ["Fryer 1", "Marco"]
}
