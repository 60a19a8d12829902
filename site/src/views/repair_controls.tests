import test_tabs { BrowserTab, css, in_row, open_tab, wait }
import ./helpers {
  clicking, confirm, heater, sample_decision, set_minutes, store_text, stored_text,
}

with test_tabs

const oven = "Repair the oven"

fn progress(tab: BrowserTab, job: Str) -> Text { tab.texts(in_row(job, css(".progress"))).join("") }

test "a repair slips until it's started, and is overdue once its minute has passed" {
  tab = sample_decision("No hot water")
  tab.click("Under way: {heater}")
  wait(45m)
  tab.reload()
  tab.click("Decision")
  expect tab.texts(css(".progress"))
    == ["Under way, due at 11:05 AM", "Not started, due at 12:20 PM"]
  expect tab.texts(css("[aria-pressed=true]")) == ["Under way", "Not started"]
  wait(29s)
  expect progress(tab, heater) == "Under way, and overdue since 11:05 AM"
  set_minutes(tab, heater, "45")
  expect progress(tab, heater) == "Under way, due at 11:51 AM"
}

test "an overdue repair says what to do about it, but only on the screen" {
  set_time_limit(120s)
  remedy = "Mark it done, or set its minutes again."
  tab = sample_decision("No hot water")
  tab.click("Under way: {heater}")
  wait(45m)
  expect tab.count(css(".remedy")) == 0
  wait(29s)
  expect tab.texts(css(".job h3, .remedy")) == [heater, remedy, oven]

  tab.click("Copy a summary")
  tab.set_printing(true)
  for text in [tab.copied() else "", tab.screen()] {
    expect text.contains("overdue since 11:05 AM") and not text.contains(remedy)
  }

  tab.set_printing(false)
  set_minutes(tab, heater, "20")
  expect progress(tab, heater) == "Under way, due at 11:26 AM" and tab.count(css(".remedy")) == 0
}

test "minutes that aren't a whole number from 1 to 720 are refused, and change nothing" {
  tab = sample_decision("No hot water")
  saved = stored_text(tab)
  for typed in ["0", "721", "2.5", "", "-5", "1e2", "soon", "99999999999999999999"] {
    set_minutes(tab, heater, typed)
    expect tab.texts(css("[role=alert].danger"))
      == ["Not changed. Minutes have to be a whole number from 1 to 720."]
    expect stored_text(tab) == saved
  }

  for (typed, due) in [("1", "10:21 AM"), (" 720 ", "10:20 PM")] {
    set_minutes(tab, heater, typed)
    expect progress(tab, heater) == "Not started, due at {due}"
    expect tab.count(css("[role=alert].danger")) == 0
  }
}

test "minutes that were typed just before a start count for it" {
  tab = sample_decision("No hot water")
  tab.type("Minutes: {heater}", "20")
  expect progress(tab, heater) == "Not started, due at 11:05 AM"
  expect tab.is_visible("Press Set to use these minutes.")
  tab.click("Under way: {heater}")
  expect progress(tab, heater) == "Under way, due at 10:40 AM"
}

test "a repair that's ruled out is listed apart, and can still be marked done" {
  tab = sample_decision("No hot water")
  tab.click("Not today: {heater}")
  expect tab.texts(css(".repairs h2")) == ["Once every essential check passes", "Not today"]
  expect tab.texts(css(".job h3")) == [oven, heater] and progress(tab, heater) == "Not today"
  expect tab.is_visible("There's no hot water. The doors stay shut until that's fixed.")
  confirm(tab, heater)
  expect tab.texts(css(".sign")) == ["Open with a shorter menu"]
}

test "Undo treats a change to a repair as a mark" {
  tab = sample_decision("No hot water")
  clicking(tab, ["Not today: {oven}", "Checks", "No hot water", "Replace it", "Decision"])
  is_changed = each(false, true)
  if is_changed { set_minutes(tab, oven, "5") }
  tab.click("Undo")
  expect progress(tab, oven)
    == if is_changed { "Not started, due at 10:25 AM" } else { "Not today" }
}

test "two tabs can change repairs in turn, and one that slept starts nothing that's been lifted" {
  set_time_limit(120s)
  first = sample_decision("No hot water")
  second = open_tab("/")
  clicking(second, ["Decision", "Not today: {oven}"])
  first.click("Under way: {heater}")
  for tab in [first, second] {
    expect tab.texts(css("[aria-pressed=true]")) == ["Under way", "Not today"]
  }

  elsewhere = open_tab("/", browser: "other")
  elsewhere.click("Drains failed")
  lifted = stored_text(elsewhere)
  store_text(first, lifted, is_heard: false)
  first.click("Under way: {oven}")
  expect stored_text(first) == lifted
}

test "a double click rules out one repair, and not the next one too" {
  set_time_limit(120s)
  tab = sample_decision("A rough Monday")
  tab.double_click("Not today: Repair the flat-top")
  expect tab.texts(css(".ruled-out h3")) == ["Repair the flat-top"]
}
