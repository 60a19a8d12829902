// The timeline and the time of opening, as the repairs are started, ruled out and done.
import test_tabs { css, in_row, wait }
import ./helpers {
  at_10_20, clicking, confirm, decision_after, forecast, heater, opening_note, sample_decision,
  set_minutes, set_opening,
}

with test_tabs

const delivery = "Make up the delivery from another store"

const waiting = "11:00 AM, Wait, $0 an hour"
const shorter = "Open with a shorter menu"
const full = "Open with the full menu, $1,637 an hour"

test "a rough Monday opens at 11:10, with the delivery and Theo" {
  tab = sample_decision("A rough Monday")
  expect tab.texts(css(".sign strong")) == ["Wait"]
  expect opening_note(tab) == [
    "The doors can open at 11:10 AM, 10 minutes late.",
    "{delivery} (start by 10:35 AM)",
    "Call Theo in (start by 10:20 AM)",
  ]
  expect forecast(tab) == [waiting, "11:10 AM, {shorter}, $1,467 an hour", "11:50 AM, {full}"]
  expect tab.texts(css(".timeline small")) == [
    "Due by then: Repair the flat-top; {delivery}.",
    "Due by then: Call Theo in.",
    "Due by then: Restart the shake machine.",
  ]

  for job in [delivery, "Call Theo in"] { confirm(tab, job) }
  expect tab.texts(css(".sign")) == [shorter] and tab.is_visible("$1,219 of $1,637 an hour")
}

test "a rough Monday sells less without the flat-top, and doesn't open without Theo too" {
  tab = sample_decision("A rough Monday")
  tab.click("Not today: Repair the flat-top")
  expect forecast(tab)
    == [waiting, "11:10 AM, {shorter}, $1,219 an hour", "11:50 AM, {shorter}, $1,299 an hour"]
  tab.click("Not today: Call Theo in")
  expect forecast(tab) == [waiting]
  expect opening_note(tab)
    == ["No opening is in sight.", "Repair the flat-top (not today)", "Call Theo in (not today)"]
  tab.click("Not started: Call Theo in")
  expect opening_note(tab)[0] == "The doors can open at 11:10 AM, 10 minutes late."
}

test "the forecast slips with each repair that hasn't been started" {
  tab = sample_decision("No hot water")
  expect forecast(tab) == [waiting, "11:05 AM, {shorter}, $1,541 an hour", "11:35 AM, {full}"]
  is_started = each(false, true)
  if is_started { tab.click("Under way: {heater}") }
  wait(10m)
  opens = if is_started { "11:05 AM" } else { "11:15 AM" }
  for _ in 0..2 {
    expect forecast(tab) == [waiting, "{opens}, {shorter}, $1,541 an hour", "11:45 AM, {full}"]
    expect opening_note(tab)[0].starts_with("The doors can open at {opens}")
    tab.reload()
    tab.click("Decision")
  }
}

test "a repair that's due lifts nothing, and one that's overdue isn't counted on" {
  tab = sample_decision("No hot water")
  tab.click("Under way: {heater}")
  wait(45m)
  expect tab.texts(css(".sign strong")) == ["Wait"]
  expect opening_note(tab)
    == ["The doors can open at 11:05 AM, 5 minutes late.", "{heater} (under way, due at 11:05 AM)"]

  wait(1m)
  for typed in ["0", "721", "2.5", ""] {
    set_minutes(tab, heater, typed)
    expect opening_note(tab) == ["No opening is in sight.", "{heater} (overdue)"]
  }

  set_minutes(tab, heater, "20")
  expect opening_note(tab)[0] == "The doors can open at 11:26 AM, 26 minutes late."
  expect forecast(tab)
    == ["11:06 AM, Wait, $0 an hour", "11:26 AM, {shorter}, $1,541 an hour", "12:21 PM, {full}"]
  wait(20m)
  expect tab.texts(css(".sign strong")) == ["Wait"] and tab.count(css(".huddle li")) == 0
  confirm(tab, heater)
  expect tab.texts(css(".sign strong")) == ["Open"]

  clicking(tab, ["Checks", "Hot water failed", "Decision"])
  expect tab.texts(css(".essential .progress")) == ["Not started, due at 12:11 PM"]
  expect tab.value("Minutes: {heater}") == "45"
}

test "with Marco ruled out, training opens the doors, and a later opening changes only the forecast" {
  tab = sample_decision("Cold fryer, absent cook")
  expect opening_note(tab)
    == ["The doors can open at 11:10 AM, 10 minutes late.", "Call Marco in (start by 10:20 AM)"]
  clicking(tab, ["Not today: Call Marco in", "Copy a summary"])
  expect opening_note(tab) == ["No opening is in sight.", "Call Marco in (not today)"]
  expect tab.count(css(".best")) == 0 and not (tab.copied() else "").contains("Best repair")

  clicking(tab, ["Answer now", "Confirm training", "Confirm training", "Next: Decision"])
  expect forecast(tab) == ["11:00 AM, {shorter}, $1,265 an hour", "11:20 AM, {full}"]
  plan = css(".sign, .figures li, .board li, .huddle li")
  before = tab.texts(plan)
  set_opening(tab, "11:30")
  expect forecast(tab) == ["11:30 AM, {full}"] and tab.texts(plan) == before
  expect tab.texts(css(".sign")) == [shorter] and tab.is_visible("$1,265 of $1,637 an hour")
}

test "Sam is needed since he's on his way, though June is due first" {
  tab = decision_after(["June absent", "Sam absent"], left: ["Drains"], at: at_10_20)
  set_minutes(tab, "Call Sam in", "35")
  tab.click("Under way: Call Sam in")
  set_minutes(tab, "Call June in", "10")
  expect opening_note(tab) == [
    "The doors can open at 11:00 AM, on time, if Drains passes.",
    "Call Sam in (under way, due at 10:55 AM)",
  ]
  expect tab.has_text(css(".basis"), "and Drains passes.")
  expect tab.texts(css(".job h3")) == ["Call June in", "Call Sam in"]

  clicking(tab, ["Checks", "Drains passed", "Decision"])
  expect tab.texts(css(".sign")) == ["Wait nobody's at the counter"]
  expect tab.count(css(".meter")) == 0
}

test "with Fryer 1 ruled out, the fountain opens the doors on time" {
  tab = decision_after(["Fryer 1 failed", "Oven failed", "Soda fountain failed"], at: at_10_20)
  tab.click("Not today: Repair Fryer 1")
  expect tab.texts(css(".best h3, .best .worth"))
    == ["Get the soda fountain pouring", "Restores $1,007 an hour, and lets you open."]
  expect tab.is_visible("Together, these restore $1,265 an hour.")
  expect opening_note(tab) == [
    "The doors can open at 11:00 AM, on time.",
    "Get the soda fountain pouring (start by 10:45 AM)",
  ]
  expect forecast(tab)
    == ["11:00 AM, {shorter}, $1,007 an hour", "11:35 AM, {shorter}, $1,265 an hour"]
  expect tab.texts(in_row("Mac and cheese", css("small"))) == ["The oven is down"]
}

test "nothing is forecast for a time at which the report will be old" {
  set_time_limit(120s)
  tab = decision_after(["Pest check failed"], at: at_10_20)
  job = "Have pest control clear the kitchen"
  set_minutes(tab, job, "719")
  expect opening_note(tab)[0] == "The doors can open at 10:19 PM, 11 hours 19 minutes late."
  expect forecast(tab) == [waiting, "10:19 PM, {full}"]
  set_minutes(tab, job, "720")
  expect opening_note(tab)
    == ["No opening is in sight.", "{job} (this report would be old by the time it's due)"]
  expect forecast(tab) == [waiting]
  wait(13h)
  expect tab.count(css(".opening-note, .forecast")) == 0
}

test "with nothing failed, there's no timeline" {
  expect decision_after([], left: ["Drains"], at: at_10_20).count(css(".forecast")) == 0
}
