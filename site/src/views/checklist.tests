import test_tabs { css, open_tab }

with test_tabs

test "a slip onto a sample doesn't erase the lead's report" {
  tab = open_tab("/")
  tab.click("Pest check failed")
  tab.click("Cold fryer, absent cook")
  tab.reload()
  expect tab.texts(css(".tile.failed b")) == ["Pest check"]
}

test "a sample asks before it takes the place of a report, even a lost one" {
  tab = open_tab("/")
  tab.click("Oven failed")
  if each(false, true) { tab.store(:unsent, "morning", "oops") }
  saved = tab.stored(:unsent, "morning")
  for control in ["Cold fryer, absent cook", "Keep it"] { tab.click(control) }
  expect tab.stored(:unsent, "morning") == saved
  for control in ["Cold fryer, absent cook", "Replace it"] { tab.click(control) }
  expect tab.texts(css(".tile.failed b")) == ["Fryer 1", "Marco"]
}
