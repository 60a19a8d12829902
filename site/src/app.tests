import test_tabs { css, open_tab }
import ./franchise/checks { Check }
import ./views/helpers { checks_after, none_checked, stored_text, unfinished }

with test_tabs

test "an essential check turns the sign, and only a pass turns it back" {
  tab = checks_after([])
  expect tab.texts(css(".sign")) == ["Open with the full menu"]
  tab.click("Hot water failed")
  expect tab.texts(css(".sign")) == ["Wait an essential check failed"]
  tab.click("Hot water failed")
  expect tab.texts(css(".sign")) == [unfinished]
  tab.click("Hot water passed")
  expect tab.texts(css(".sign")) == ["Open with the full menu"]
}

test "the doors open once the last essential check passes, and shut again on a fresh start" {
  expect open_tab("/").texts(css(".sign")) == [unfinished]
  tab = checks_after([], left: ["Drains"])
  for step in ["Next: Follow-ups", "Next: Decision", "Copy a summary", "Checks"] {
    tab.click(step)
    expect tab.texts(css(".sign")) == [unfinished] and tab.is_visible("Not checked: Drains.")
  }

  expect (tab.copied() else "").lines().has("Not checked: Drains.")
  tab.click("Drains passed")
  tab.reload()
  tab.click("Decision")
  expect tab.texts(css(".sign")) == ["Open with the full menu"] and tab.count(css(".left")) == 0
  expect tab.is_visible("$1,637 of $1,637 an hour")

  tab.click("Start over")
  expect tab.texts(css(".sign")) == [unfinished] and tab.is_visible(none_checked)
  tab.click("Undo")
  expect tab.texts(css(".sign")) == ["Open with the full menu"]
}

test "two tabs add to one report, which outlasts a reload" {
  (first, second) = (checks_after([]), open_tab("/"))
  first.click("June absent")
  second.click("Sam absent")
  expect first.texts(css(".sign")) == ["Wait nobody's at the counter"]
  second.reload()
  expect second.is_checked("June absent") and second.is_checked("Sam absent")
}

test "every step fits a small phone" {
  set_time_limit(120s)
  tab = open_tab("/")
  tab.resize(360, 740)
  tab.click("A rough Monday")
  for link in ["Checks", "Next: Follow-ups", "Next: Decision", "Rules"] {
    tab.click(link)
    expect not tab.overflows_horizontally(css("html"))
  }
}

// A test can't kill the browser, so this does what a kill does, and takes back a save to :local.
test "a failure outlasts a browser that's killed just after it's marked" {
  tab = open_tab("/")
  tab.click("Oven failed")
  on_disk = tab.stored(:local, "morning")
  tab.click("Pest check failed")
  tab.store(:local, "morning", on_disk, is_heard: false)
  tab.reload()
  expect tab.texts(css(".sign")) == ["Wait an essential check failed"]
}

test "a morning on which everything fails still gets an answer" {
  tab = open_tab("/")
  for check in Check.all {
    tab.click("{check.label} {if check.area == :crew { "absent" } else { "failed" }}")
  }

  tab.click("Decision")
  expect tab.count(css(".off")) == 18 + 6
  expect tab.count(css(".job")) == 22 and tab.count(css(".essential")) == 6
}

// How many essential checks are in one of a saved report's lists.
fn essentials_in(saved: Str, list: Str) -> Int {
  rest = saved.cut_text("\"{list}\":").1 else panic("the list was saved")
  names = rest.cut(']').0
  ["hot_water", "walk_in", "hood", "pests", "drains", "hazards"].count(name => names.contains(name))
}

test "no run of clicks breaks the page, or shows a sign that the saved report doesn't bear out" {
  set_time_limit(120s)
  tab = open_tab("/")
  tab.click(each("Cold fryer, absent cook", "A rough Monday", "No hot water"))
  tab.click(each("Next: Follow-ups", "Decision"))
  for _ in 0..25 {
    tab.run_random_steps(1)
    saved = stored_text(tab) else panic("the sample was saved")
    is_unsafe = essentials_in(saved, "failed") > 0

    // Only the Rules have no sign.
    if tab.is_visible("Copper Hen's rules") { continue }
    expect tab.count(css(".sign")) == 1
    expect (tab.texts(css(".sign")) == ["Wait an essential check failed"]) == is_unsafe
    if essentials_in(saved, "passed") < 6 { expect tab.texts(css(".sign strong")) == ["Wait"] }
  }
}
