import test_tabs { css, in_row }
import ./helpers { clicking, decision_after, follow_ups_after, slow_spare_decision }

with test_tabs

test "a cold fryer and a slow spare give a shorter menu, on which two meals change" {
  tab = slow_spare_decision()
  expect tab.texts(css("#grounds")) == ["You can make everything except the onion rings."]
  expect tab.texts(css(".figures li"))
    == ["17 of 18 dishes", "6 of 6 meals", "$1,591 of $1,637 an hour", "97% of usual sales"]
  expect (tab.attribute(css(".earned"), "style") else "").contains("width: 97%")
  expect tab.texts(css(".off .name")) == ["Onion rings"]
  expect tab.texts(css("#course-side .price")) == ["$3", "Off", "$4", "$4", "$3"]
  expect tab.texts(css("#course-side small")) == [
    "Moved to Fryer 2",
    "No room on Fryer 2 or the countertop fryer",
    "Moved to the countertop fryer",
  ]
  expect tab.texts(css("#meals .price")) == ["$12", "$12", "$11", "$12", "$14", "$13"]
  expect tab.texts(css("#meals .changed .name")) == ["Wing Basket", "Diner Special"]
  expect tab.count(css("#meals small", text: "Kettle chips instead of onion rings")) == 2
  expect tab.is_visible("Today's menu") and tab.count(css(".notice")) == 0
}

test "with one fryer cold, the page shows each move, and which dishes made room" {
  tab = decision_after(["Fryer 1 failed"])
  expect tab.texts(css(".sign")) == ["Open with a shorter menu"]
  expect tab.is_visible("$1,265 of $1,637 an hour")
  expect tab.texts(css(".worth")) == ["Restores $372 an hour and the full menu."]
  expect tab.texts(css(".huddle li")) == [
    "Move the fries to Fryer 2.",
    "Move the tenders and sweet potato fries to the oven.",
    "Take the hot wings, onion rings, mac and cheese and fried apple pie off the menu.",
    "Stop selling the Wing Basket and Diner Special.",
  ]
  expect tab.texts(css("#course-main small"))
    == ["Moved to the oven", "Off to make room for better sellers"]
}

test "with two cooks out and all the stock good, the oven's own dishes make room" {
  tab = follow_ups_after([
    "Marco absent",
    "Theo absent",
    "Frozen stock failed",
    "Dairy and prep failed",
  ])
  clicking(tab, [
    "Tick all", "We have these", "Tick all", "We have these", "Priya is trained",
    "Nobody is trained", "June is trained", "Nobody is trained", "Yes, we do", "Yes, we do",
    "Next: Decision",
  ])

  expect tab.texts(css(".sign")) == ["Open with a shorter menu"]
  expect tab.is_visible("$835 of $1,637 an hour")
  expect tab.texts(css("#machine-oven .arrival")) == ["+ Tenders", "+ Hot wings"]
  for dish in ["Mac and cheese", "Peach cobbler"] {
    expect tab.texts(in_row(dish, css("small"))) == ["Off to make room for better sellers"]
  }
}

test "skipping the follow-ups gives the cautious answer, and a way back to them" {
  tab = decision_after(["Marco absent"])

  // The oven takes the tenders and the sweet potato fries in place of the mac and cheese. That
  // leaves $569 of dishes, $110 of Tender Boxes and $52 of Garden Meals.
  expect tab.texts(css(".figures li"))
    == ["12 of 18 dishes", "2 of 6 meals", "$731 of $1,637 an hour", "44% of usual sales"]
  expect tab.is_visible(
    "What you can make would earn 44% of usual sales, and it takes 50% to open."
  )
  expect tab.texts(css("#meals small")).first() == "Loses its crispy sandwich and fries"
  expect tab.has_text(css(".notice"), "With 2 follow-ups still to answer")
  tab.click("Answer now")
  expect tab.texts(css("#question")) == ["Who here is trained for Fry?"]
}

test "a failed essential check puts nothing on sale" {
  tab = decision_after(["Drains failed"])
  expect tab.is_visible(
    "A drain is backing up. Nothing is sold until every essential check passes."
  )
  expect not tab.is_visible("Today's menu") and tab.count(css(".figures")) == 0
}

test "with nobody at the counter, no bar shows the sales as enough to open" {
  tab = decision_after(["June absent", "Sam absent"])
  expect tab.texts(css(".sign")) == ["Wait nobody's at the counter"]
  expect tab.count(css(".meter")) == 0 and not tab.is_visible("50% needed to open")
  clicking(tab, ["Mark done: Call June in", "It passes"])
  expect tab.count(css(".meter")) == 1 and tab.is_visible("50% needed to open")
}

test "with no frozen stock and no fountain, a meal is sold with both stand-ins" {
  tab = follow_ups_after(["Frozen stock failed", "Soda fountain failed"])
  clicking(tab, ["We have none of these", "Yes, we do", "Yes, we do", "Next: Decision"])
  expect tab.texts(css("#grounds")) == ["You can make everything except 8 dishes."]
  expect tab.is_visible("5 of 6 meals") and tab.is_visible("$1,185 of $1,637 an hour")
  expect tab.texts(css(".huddle li")).has(
    "Sell the Hen Classic at $10, with kettle chips instead of fries and bottled tea instead of soda."
  )
  expect tab.texts(css(".job h3, .worth, .together")) == [
    "Replace the frozen stock", "Restores $312 an hour.",
    "Get the soda fountain pouring", "Restores $136 an hour.",
    "Together, these restore $452 an hour.",
  ]
}
