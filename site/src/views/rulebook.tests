import test_tabs { css, open_tab }

test "the rules give the figures that the plan uses" with test_tabs {
  tab = open_tab("/")
  tab.click("Rules")
  expect tab.count(css("#dish-rules tbody tr")) == 18
  expect tab.texts(css("#dish-rules td"))[..7] == [
    "Crispy sandwich",
    "Chicken breast and buns",
    "Fryer 2",
    "Countertop fryer",
    "8",
    "12",
    "30",
  ]
  expect tab.texts(css("#meal-rules td"))[..4]
    == ["Hen Classic", "Crispy sandwich, fries and soda", "12", "18"]
  expect tab.texts(css("#machine-rules td"))[8..12]
    == ["Countertop fryer", "Fry", "In the storeroom, and needs spare fryer oil", "60"]
}
