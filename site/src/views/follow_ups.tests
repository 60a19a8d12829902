import test_tabs { css, in_row, open_tab }
import ./helpers {
  clicking, cold_fryer_interview, follow_ups_after, slow_spare_interview, store_text, stored_text,
}

with test_tabs

test "the answers turn a wait into an opening" {
  tab = cold_fryer_interview()
  expect tab.texts(css(".answer")) == ["Priya", "Sam", "Yes, for 60 portions an hour", "Yes", "Yes"]
  expect tab.texts(css(".sign")) == ["Open with a shorter menu"]
  expect tab.texts(css(".person")) == ["Priya", "Dana", "Sam", "Theo", "June"]
  expect tab.texts(css("#station-fry .load")) == ["Out of order", "80 / 80", "54 / 60"]
  expect tab.is_focused(css("#next"))
}

test "training on file counts only once it's confirmed, and then leads to the next gap" {
  tab = follow_ups_after(["Marco absent"])
  expect tab.texts(css(".reason")) == ["With Marco out, Fry needs someone."]
  expect tab.is_checked("Priya is trained") and tab.texts(css("#station-fry .person")) == ["Nobody"]
  tab.click("Confirm training")
  expect tab.texts(css(".reason")) == ["Moving Priya would leave nobody on Salads."]
  expect tab.is_focused(css("#question"))
  tab.click("Sam is trained")
  tab.click("Nobody is trained")
  expect tab.texts(css(".answer")) == ["Priya", "Nobody"]
  tab.click("Change: Who here is trained for Salads?")
  expect not tab.is_checked("Sam is trained")
}

test "a capacity that's blank, not a number or above the rating is refused" {
  tab = follow_ups_after(["Fryer 1 failed"])
  for entry in ["", "lots", "0", "-5", "61"] {
    tab.type(css(".capacity input"), entry)
    tab.press("enter")
    expect tab.is_visible("Enter a whole number from 1 to 60.") and tab.count(css(".answer")) == 0
  }

  tab.click("No, we can't")
  expect tab.texts(css("#machine-spare_fryer .load")) == ["Can't be used"]
  expect tab.texts(css("#question")) == ["Do you have kettle chips?"]
}

test "a lower capacity takes the onion rings off the spare, and no oil takes everything off it" {
  tab = slow_spare_interview()
  expect tab.texts(css("#machine-spare_fryer .load")) == ["44 / 49"]
  tab.click("Change: Do you have spare fryer oil?")
  tab.click("No, we're out")
  expect tab.texts(css("#machine-spare_fryer .load")) == ["Needs spare fryer oil"]
}

test "an answer that's left half changed stays as it was" {
  tab = follow_ups_after(["Frozen stock failed"])
  tab.click("Tick all")
  tab.click("Pastry")
  tab.click("Cut potatoes")
  tab.click("We have these")
  tab.click(css(".answered button"))
  expect tab.is_checked("Veggie patties") and not tab.is_checked("Pastry")
  tab.click("Pastry")
  tab.click("Answer: Do you have kettle chips?")
  expect tab.texts(css(".answer")) == ["No cut potatoes or pastry"]
}

test "someone who's marked absent in another tab drops out of an open question" {
  tab = follow_ups_after(["Marco absent"])
  open_tab("/").click("Priya absent")
  tab.click("Nobody is trained")
  expect tab.texts(css("#station-fry .person")) == ["Nobody"]
}

test "an answer that arrives after its check has passed doesn't vouch for the next failure" {
  tab = follow_ups_after(["Sam absent"])
  without_failure = stored_text(tab)
  clicking(tab, ["Checks", "Daily delivery failed", "Next: Follow-ups", "Tick all"])

  store_text(tab, without_failure, is_heard: false)
  clicking(tab, ["We have these", "Checks", "Daily delivery failed"])
  expect tab.texts(css(".sign")) == ["Wait too little to sell"]
}

test "an ice well leads to a question about ice, and then takes the coleslaw" {
  tab = follow_ups_after(["Cold table failed"])
  expect tab.texts(css("#question")) == ["Can you use the ice well?"]
  tab.type(css(".capacity input"), "25")
  tab.click("Yes, it works")
  expect tab.texts(css("#question, .reason"))
    == ["Do you have bagged ice?", "You can't run the ice well without it."]
  clicking(tab, ["Yes, we do", "Next: Decision"])
  expect tab.texts(css(".sign")) == ["Open with a shorter menu"]
  expect tab.is_visible("$1,565 of $1,637 an hour")
  expect tab.texts(css(".huddle li")) == [
    "Set up the ice well, with the bagged ice, for the coleslaw.",
    "Take the chopped salad off the menu.",
  ]
}

test "a blender has room for no shake at 1 portion, and for just the vanilla at 15" {
  tab = follow_ups_after(["Shake machine failed"])
  tab.type(css(".capacity input"), "1")
  tab.click("Yes, it works")
  expect tab.texts(css(".answer")) == ["Yes, for 1 portion an hour"]
  tab.click("Decision")
  expect tab.texts(css("#course-drink .off .name")) == ["Vanilla shake", "Malt shake"]
  expect tab.texts(css("#course-drink small"))
    == ["No room on the blender", "No room on the blender"]
  expect tab.is_visible("$1,467 of $1,637 an hour")

  clicking(tab, ["Answer now", "Change: Can you use the blender?"])
  tab.type(css(".capacity input"), "15")
  clicking(tab, ["Yes, it works", "Decision"])
  expect tab.texts(in_row("Vanilla shake", css("small"))) == ["Moved to the blender"]
  expect tab.texts(css("#course-drink .off .name")) == ["Malt shake"]
  expect tab.is_visible("$1,592 of $1,637 an hour")
}
