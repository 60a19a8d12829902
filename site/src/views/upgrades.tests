// The page on a report that an earlier release saved. README.md numbers the releases.
import test_tabs { css, open_blank_tab, open_tab }
import ./helpers { essentials, failures, none_checked, store_text, unchecked, unfinished }

with test_tabs

test "a report that release 1 or 2 left in :local counts until it's replaced" {
  tab = open_blank_tab()
  tab.store(
    :local,
    "morning",
    `{"began_at":"2027-03-01T09:00:00Z","opens_at":"2027-03-01T09:40:00Z","report":{"failed":["pests"],"stock":[],"training":[],"spares":[]}}`,
  )
  tab.visit("/")
  expect tab.texts(css(".sign")) == ["Wait an essential check failed"]
  tab.click("Oven failed")
  tab.reload()
  expect failures(tab) == ["Pest check", "Oven"]
  expect unchecked(tab) == essentials.filter(name => name != "Pest check")
  tab.click("Start over")
  tab.reload()
  expect tab.texts(css(".sign")) == [unfinished] and tab.count(css(".tile.failed")) == 0
}

test "a report that said Open in release 3, which saved no passes, has its checks still to make" {
  tab = open_tab("/")
  store_text(
    tab,
    `{"began_at":"2027-03-01T09:00:00Z","opens_at":"2027-03-01T09:40:00Z","report":{"failed":["oven"],"stock":[],"training":[],"spares":[],"is_lost":false},"marks":1}`,
  )
  tab.reload()
  expect tab.texts(css(".sign")) == [unfinished] and tab.is_visible(none_checked)
  expect failures(tab) == ["Oven"]
}
