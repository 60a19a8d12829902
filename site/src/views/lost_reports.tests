// What the page does when the saved report is damaged or erased.
import test_tabs { BrowserTab, css, open_tab }
import ./helpers { clicking, none_checked, store_text, unfinished }

with test_tabs

fn expect_a_lost_report(tab: BrowserTab) {
  expect tab.is_visible("The saved report couldn't be read.")
  expect tab.texts(css(".sign")) == ["Wait the checks need redoing"]
}

test "a damaged report keeps the doors shut, whatever is pressed, until the checks start again" {
  tab = open_tab("/")
  tab.click("Hot water failed")
  store_text(tab, "oops")
  tab.reload()
  expect_a_lost_report(tab)
  clicking(tab, ["Open 5 minutes later", "Hot water failed", "Hot water failed", "Oven failed"])

  tab.reload()
  tab.click("Decision")
  expect_a_lost_report(tab)
  expect tab.count(css(".figures")) == 0 and tab.count(css(".job")) == 0
  tab.click("Copy a summary")
  expect tab.copied() == """
    Keep the doors closed for now. The saved report couldn't be read, so an essential check may have failed. Start the checks again.
    Report begun on 1 March 2027 at 9:00 AM.
    {none_checked}
    Failed: The oven won't heat.
    """

  tab.click("Start today's checks")
  expect tab.texts(css(".sign")) == [unfinished] and tab.count(css(".notice")) == 0
  tab.click("Undo")
  expect_a_lost_report(tab)
}

test "damage is noticed by a tab that's open, even one that slept through it" {
  tab = open_tab("/")
  tab.click("Hot water failed")
  store_text(tab, each("oops", ""), is_heard: each(true, false))
  tab.click("Open 5 minutes later")
  expect_a_lost_report(tab)
}

test "a report that vanishes from under an open tab is lost, and not clean" {
  tab = open_tab("/")
  tab.click("Hot water failed")
  store_text(tab, none, is_heard: each(true, false))
  tab.click("Open 5 minutes later")
  expect_a_lost_report(tab)
  tab.reload()
  expect_a_lost_report(tab)
}

test "an erased report is saved as lost as soon as that's noticed" {
  tab = open_tab("/")
  tab.click("Hot water failed")
  tab.reload()
  store_text(tab, none)
  tab.reload()
  expect_a_lost_report(tab)
}
