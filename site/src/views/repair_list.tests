import test_tabs { css, in_row }
import ../rules/helpers as reports
import ../rules/repairs { Appraisal }
import ./helpers {
  at_10_20, clicking, cold_fryer_decision, confirm, decision_after, follow_ups_after, heater,
  sample_decision,
}

expect timing_text(35, 35) == "About 35 min, in time for opening if it starts now"
expect timing_text(35, -3) == "About 35 min"

test "the fryer is worth more than the cook, and repairing it brings back the full menu"
    with test_tabs {
  tab = cold_fryer_decision()
  expect tab.texts(css(".best h3")) == ["Repair Fryer 1"]
  expect tab.texts(css(".worth"))
    == ["Restores $36 an hour and the full menu.", "Adds no sales by itself."]
  expect tab.is_visible("About 60 min, which is 20 min past opening if it starts now")
  tab.click("Mark done: Repair Fryer 1")
  tab.click("It passes")
  expect tab.texts(css(".sign")) == ["Open with the full menu"]
  expect tab.texts(css(".job h3")) == ["Call Marco in"] and tab.count(css(".best")) == 0
}

test "the doors stay shut until the last essential check passes" with test_tabs {
  tab = decision_after(["Oven failed", "Drains failed", "Hot water failed"])
  expect tab.texts(css(".essential h3")) == [heater, "Have the drain cleared"]
  expect tab.texts(css(".best .worth")) == ["Restores $96 an hour and the full menu."]
  tab.click("Mark done: Have the drain cleared")
  tab.click("It passes")
  tab.click("Mark done: {heater}")
  tab.click("Not yet")
  expect tab.texts(css(".sign")) == ["Wait an essential check failed"]
  tab.click("Mark done: {heater}")
  tab.click("It passes")
  expect tab.texts(css(".sign")) == ["Open with a shorter menu"]
}

test "the other repairs come after an essential one, and first once that's confirmed"
    with test_tabs {
  tab = follow_ups_after(["Drains failed", "Oven failed"])
  expect tab.is_visible(
    "There's nothing to ask. No spare, stock or training would change this morning."
  )
  tab.click("Next: Decision")
  expect tab.texts(css(".repairs h2")) == ["Must be fixed before you open", "After that"]
  confirm(tab, "Have the drain cleared")
  expect tab.texts(css(".repairs h2")) == ["Repair this first"]
  expect tab.texts(css(".job h3, .worth"))
    == ["Repair the oven", "Restores $96 an hour and the full menu."]
}

test "confirming the repair of the one essential check that's left opens the doors" with test_tabs {
  tab = decision_after(["Hot water failed", "Fryer 1 failed"], left: ["Hot water"])
  expect tab.is_visible("There's no hot water. Nothing is sold until every essential check passes.")
  clicking(tab, ["Mark done: {heater}", "It passes"])
  expect tab.texts(css(".sign")) == ["Open with a shorter menu"]
}

test "while a check is left, the repairs are ranked but nothing is on sale" with test_tabs {
  tab = decision_after(["Oven failed"], left: ["Drains"])
  expect tab.texts(css(".repairs h2")) == ["Once every essential check passes"]
  expect tab.texts(css(".best .worth")) == ["Restores $96 an hour and the full menu."]
  expect tab.count(css(".huddle li")) == 0 and tab.count(css(".figures")) == 0
  expect tab.is_visible("Not on sale: what the kitchen could make")
}

test "a repair that opens the doors comes before one that only adds dishes" with test_tabs {
  tab = decision_after(["Shake machine failed", "Marco absent"])
  expect tab.texts(css(".worth")) == [
    "Restores $1,467 an hour, and lets you open.",
    "Adds $80 an hour to the menu, but isn't enough to open.",
  ]
  expect tab.is_visible("Together, these restore $1,637 an hour.")
}

test "two repairs that only help together are valued together" with test_tabs {
  tab = decision_after(["Cold table failed", "Priya absent"])
  expect tab.is_visible("No single repair adds sales")

  // That's $72 of salads, $27 of coleslaw and $110 of Tender Boxes.
  expect tab.is_visible("Together, these restore $209 an hour.")
}

test "calling someone in is valued with their training, and restores what it promised"
    with test_tabs {
  tab = follow_ups_after(["Marco absent", "Priya absent"])
  clicking(tab, ["Nobody is trained", "Confirm training", "Yes, we do", "Next: Decision"])

  expect tab.is_visible("$1,043 of $1,637 an hour")
  expect tab.is_visible("That may rise once you've answered about Priya's training.")

  tab.click("Answer now")
  expect tab.texts(css("#question")) == ["Who else could cover Fry, if you called them in?"]
  tab.click("Confirm training")
  tab.click("Nobody is trained")
  expect tab.texts(css(".answer")) == ["Nobody", "Sam", "Yes", "Priya", "Nobody"]
  expect tab.texts(css("#station-fry .person")) == ["Nobody"]

  tab.click("Next: Decision")
  expect tab.texts(in_row("Call Priya in", css(".worth")))
    == ["Restores $594 an hour and the full menu."]
  expect tab.count(css(".doubt")) == 0
  tab.click("Mark done: Call Priya in")
  tab.click("It passes")
  expect tab.is_visible("$1,637 of $1,637 an hour") and tab.count(css(".notice")) == 0
}

test "a repair that the doors are waiting for says so, and keeps its place" with test_tabs {
  delivery = "Make up the delivery from another store"
  tab = sample_decision("A rough Monday")
  expect tab.texts(css(".job h3, .needed")) == [
    delivery, "Needed to open: start by 10:35 AM.",
    "Repair the flat-top",
    "Call Theo in", "Needed to open: start by 10:20 AM.",
    "Restart the shake machine",
  ]

  tab.click("Under way: Call Theo in")
  expect tab.texts(in_row("Call Theo in", css(".needed"))) == ["Needed to open."]
  for job in [delivery, "Call Theo in"] { confirm(tab, job) }
  expect tab.texts(css(".sign strong")) == ["Open"] and tab.count(css(".needed")) == 0
}

test "an essential repair says that it's needed, unless no opening is in sight" with test_tabs {
  tab = decision_after(["Hot water failed", "Drains failed"], at: at_10_20)
  expect tab.texts(css(".essential .needed"))
    == ["Needed to open: start by 11:05 AM.", "Needed to open: start by 10:20 AM."]
  tab.click("Not today: Have the drain cleared")
  expect tab.count(css(".needed")) == 0
}

test "restocking dishes that would find no room is said to add nothing" {
  var report = reports.crowded_oven_report()
  if each(false, true) { report.set_failed(:theo, true) }
  last = Advice(Appraisal(report), reports.nothing_started).others.last()
    else panic("several checks failed")
  expect last.check == :freezer and last.decision == :open_shorter
  expect worth_text(last, Plan(report)) == "Adds no sales by itself."
}
