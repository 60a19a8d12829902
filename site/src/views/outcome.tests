import test_tabs { css, open_tab, wait }
import ./helpers { cold_fryer_decision, decision_after, follow_ups_after }

with test_tabs

test "a cold fryer and an absent cook give a shorter menu, on which two meals change" {
  tab = cold_fryer_decision()
  expect tab.texts(css("#grounds")) == ["You can make everything except the onion rings."]
  expect tab.texts(css(".figures li"))
    == ["17 of 18 dishes", "6 of 6 meals", "$1,591 of $1,637 an hour", "97% of usual sales"]
  expect (tab.attribute(css(".earned"), "style") else "").contains("width: 97%")
  expect tab.texts(css(".off .name")) == ["Onion rings"]
  expect tab.texts(css("#course-side .price")) == ["$3", "Off", "$4", "$4", "$3"]
  expect tab.texts(css("#course-side small")) == [
    "Moved to the countertop fryer",
    "No room on Fryer 2 or the countertop fryer",
    "Moved to Fryer 2",
  ]
  expect tab.texts(css("#meals .price")) == ["$12", "$12", "$11", "$12", "$14", "$13"]
  expect tab.texts(css("#meals .changed .name")) == ["Wing Basket", "Diner Special"]
  expect tab.count(css("#meals small", text: "Kettle chips instead of onion rings")) == 2
  expect tab.is_visible("Today's menu") and tab.count(css(".notice")) == 0
}

test "skipping the follow-ups gives the cautious answer, and a way back to them" {
  tab = decision_after(["Marco absent"])

  // The sweet potato fries move to the oven, which leaves $569 of dishes and $52 of Garden Meals.
  expect tab.texts(css(".figures li"))
    == ["12 of 18 dishes", "1 of 6 meals", "$621 of $1,637 an hour", "37% of usual sales"]
  expect tab.is_visible(
    "What you can make would earn 37% of usual sales, and it takes 50% to open."
  )
  expect tab.texts(css("#meals small")).first() == "Loses its crispy sandwich and fries"
  expect tab.has_text(css(".notice"), "With 2 follow-ups still to answer")
  tab.click("Answer now")
  expect tab.texts(css("#question")) == ["Who here is trained for Fry?"]
}

test "a failed essential check puts nothing on sale" {
  tab = decision_after(["Drains failed"])
  expect tab.is_visible(
    "A drain is backing up. Nothing is sold until every essential check passes."
  )
  expect not tab.is_visible("Today's menu") and tab.count(css(".figures")) == 0
}

test "yesterday's answers put nothing on sale today" {
  yesterday = follow_ups_after(["Daily delivery failed"])
  for control in ["Tick all", "We have these"] { yesterday.click(control) }
  expect yesterday.texts(css(".sign")) == ["Open with the full menu"]
  yesterday.close()
  wait(24h)

  tab = open_tab("/")
  tab.click("Decision")
  expect tab.texts(css(".sign strong")) == ["Wait"]
  expect not tab.is_visible("Today's menu") and tab.count(css(".figures")) == 0
}
