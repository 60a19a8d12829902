import test_tabs { css, open_tab }
import ./helpers {
  clicking, cold_fryer_interview, follow_ups_after, slow_spare_interview, store_text, stored_text,
}

with test_tabs

test "the answers turn a wait into an opening" {
  tab = cold_fryer_interview()
  expect tab.texts(css(".answer")) == ["Priya", "Sam", "Yes, for 60 portions an hour", "Yes", "Yes"]
  expect tab.texts(css(".sign")) == ["Open with a shorter menu"]
  expect tab.texts(css(".person")) == ["Priya", "Dana", "Sam", "Theo", "June"]
  expect tab.texts(css("#station-fry .load")) == ["Out of order", "80 / 80", "54 / 60"]
  expect tab.is_focused(css("#next"))
}

test "training on file counts only once it's confirmed, and then leads to the next gap" {
  tab = follow_ups_after(["Marco absent"])
  expect tab.texts(css(".reason")) == ["With Marco out, Fry needs someone."]
  expect tab.is_checked("Priya is trained") and tab.texts(css("#station-fry .person")) == ["Nobody"]
  tab.click("Confirm training")
  expect tab.texts(css(".reason")) == ["Moving Priya would leave nobody on Salads."]
  expect tab.is_focused(css("#question"))
  tab.click("Sam is trained")
  tab.click("Nobody is trained")
  expect tab.texts(css(".answer")) == ["Priya", "Nobody"]
  tab.click("Change: Who here is trained for Salads?")
  expect not tab.is_checked("Sam is trained")
}

test "a capacity that's blank, not a number or above the rating is refused" {
  tab = follow_ups_after(["Fryer 1 failed"])
  for entry in ["", "lots", "0", "-5", "61"] {
    tab.type(css(".capacity input"), entry)
    tab.press("enter")
    expect tab.is_visible("Enter a whole number from 1 to 60.") and tab.count(css(".answer")) == 0
  }

  tab.click("No, we can't")
  expect tab.texts(css("#machine-spare_fryer .load")) == ["Can't be used"]
  expect tab.texts(css("#question")) == ["Do you have kettle chips?"]
}

test "a lower capacity takes the onion rings off the spare, and no oil takes everything off it" {
  tab = slow_spare_interview()
  expect tab.texts(css("#machine-spare_fryer .load")) == ["44 / 49"]
  tab.click("Change: Do you have spare fryer oil?")
  tab.click("No, we're out")
  expect tab.texts(css("#machine-spare_fryer .load")) == ["Needs spare fryer oil"]
}

test "an answer that's left half changed stays as it was" {
  tab = follow_ups_after(["Frozen stock failed"])
  tab.click("Tick all")
  tab.click("Pastry")
  tab.click("Cut potatoes")
  tab.click("We have these")
  tab.click(css(".answered button"))
  expect tab.is_checked("Veggie patties") and not tab.is_checked("Pastry")
  tab.click("Pastry")
  tab.click("Answer: Do you have kettle chips?")
  expect tab.texts(css(".answer")) == ["No cut potatoes or pastry"]
}

test "someone who's marked absent in another tab drops out of an open question" {
  tab = follow_ups_after(["Marco absent"])
  open_tab("/").click("Priya absent")
  tab.click("Nobody is trained")
  expect tab.texts(css("#station-fry .person")) == ["Nobody"]
}

test "an answer that arrives after its check has passed doesn't vouch for the next failure" {
  tab = follow_ups_after(["Sam absent"])
  without_failure = stored_text(tab)
  clicking(tab, ["Checks", "Daily delivery failed", "Next: Follow-ups", "Tick all"])

  store_text(tab, without_failure, is_heard: false)
  clicking(tab, ["We have these", "Checks", "Daily delivery failed"])
  expect tab.texts(css(".sign")) == ["Wait too little to sell"]
}
