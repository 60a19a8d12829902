import test_tabs { css, open_tab }

with test_tabs

test "the kitchen shows where a cold fryer's dishes went, and how full that leaves each machine" {
  tab = open_tab("/")
  expect tab.texts(css("#station-fry .load")) == ["96 / 110", "62 / 80", "In the storeroom"]
  tab.click("Fryer 1 failed")
  expect tab.texts(css("#station-fry .load")) == ["Out of order", "80 / 80", "In the storeroom"]
  expect tab.texts(css("#machine-fryer_2 .arrival")) == ["+ Fries"]
  expect tab.texts(css("#machine-oven .arrival")) == ["+ Tenders", "+ Sweet potato fries"]
  expect tab.texts(css("#machine-oven .load")) == ["40 / 40"]

  // The fries take 50 of the fryer's 80 portions.
  expect (tab.attribute(css("#machine-fryer_2 .guest"), "style") else "").contains("width: 62.5")
}

test "an absent cook leaves a station empty and its machines idle" {
  tab = open_tab("/")
  tab.click("Dana absent")
  expect tab.texts(css(".person")) == ["Marco", "Nobody", "Priya", "Theo", "June", "Sam"]
  expect tab.texts(css("#station-grill .load")) == ["0 / 70", "0 / 40", "In the storeroom"]
}
