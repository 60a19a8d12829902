import test_tabs { css, wait }
import ./helpers {
  at_10_20, clicking, confirm, decision_after, opening_note, sample_decision, set_minutes,
  set_opening, store_text, visit_at,
}

with test_tabs

test "every step that has a sign says beside it when the doors can open, until they do" {
  tab = sample_decision("Cold fryer, absent cook")
  for step in ["Checks", "Next: Follow-ups", "Next: Decision"] {
    tab.click(step)
    expect opening_note(tab)
      == ["The doors can open at 11:10 AM, 10 minutes late.", "Call Marco in (start by 10:20 AM)"]
    expect tab.is_visible("Forecast made at 10:20 AM, for opening at 11:00 AM.")
  }

  confirm(tab, "Call Marco in")
  expect opening_note(tab) == []
}

test "the forecast takes the checks that are left as passing, and says so" {
  tab = visit_at(at_10_20)
  expect opening_note(tab)
    == ["The doors can open at 11:00 AM, on time, if the 6 checks that are left pass."]
  clicking(tab, ["Hot water passed", "Hood system passed", "Pest check passed", "Drains passed"])
  wait(41m)
  expect opening_note(tab)
    == ["The doors can open at 11:01 AM, 1 minute late, if Walk-in cooler and Other hazards pass."]
}

test "with no opening in sight, the page says why each repair wasn't counted on" {
  tab = decision_after(
    ["Pest check failed", "Oven failed", "Soda fountain failed", "Sam absent"],
    left: ["Drains"],
    at: at_10_20,
  )
  clicking(tab, ["Not today: Repair the oven", "Under way: Get the soda fountain pouring"])
  wait(16m)
  set_minutes(tab, "Have pest control clear the kitchen", "704")
  expect opening_note(tab) == [
    "No opening is in sight, even if Drains passes.",
    "Have pest control clear the kitchen (this report would be old by the time it's due)",
    "Repair the oven (not today)",
    "Get the soda fountain pouring (overdue)",
  ]
}

test "no opening is in sight if the report will be old by opening time" {
  tab = sample_decision("No hot water")
  set_opening(tab, "22:20")
  expect opening_note(tab) == ["No opening is in sight before this report is old."]
  set_opening(tab, "22:19")
  expect opening_note(tab) == [
    "The doors can open at 10:19 PM, on time.",
    "Get the water heater running (start by 9:34 PM)",
  ]
}

test "a lost report has no forecast" {
  tab = sample_decision("No hot water")
  expect tab.count(css(".opening-note")) == 1
  store_text(tab, "oops")
  expect tab.count(css(".opening-note")) == 0
}
