import test_tabs { css, open_tab }

with test_tabs

test "an essential check turns the sign, and unticking it turns it back" {
  tab = open_tab("/")
  expect tab.texts(css(".sign")) == ["Open with the full menu"]
  tab.click("Hot water failed")
  expect tab.texts(css(".sign")) == ["Wait an essential check failed"]
  tab.click("Hot water failed")
  expect tab.texts(css(".sign")) == ["Open with the full menu"]
}

test "two tabs add to one report, which outlasts a reload" {
  (first, second) = (open_tab("/"), open_tab("/"))
  first.click("June absent")
  second.click("Sam absent")
  expect first.texts(css(".sign")) == ["Wait nobody's at the counter"]
  second.reload()
  expect second.is_checked("June absent") and second.is_checked("Sam absent")
}
