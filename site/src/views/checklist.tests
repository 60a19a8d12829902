import test_tabs { css, open_tab }

with test_tabs

test "a slip onto a sample doesn't erase the lead's report" {
  tab = open_tab("/")
  tab.click("Pest check failed")
  tab.click("Cold fryer, absent cook")
  tab.reload()
  expect tab.texts(css(".tile.failed b")) == ["Pest check"]
}
