import test_tabs { BrowserTab, css, open_blank_tab, open_tab, wait }
import ./franchise/checks { Check }
import ./views/helpers {
  checks_after, clicking, essentials, failures, store_text, stored_text, unchecked,
}

with test_tabs

const unfinished = "Wait the checks aren't finished"

const none_checked =
  "Not checked: Hot water, Walk-in cooler, Hood system, Pest check, Drains and Other hazards."

test "an essential check turns the sign, and only a pass turns it back" {
  tab = checks_after([])
  expect tab.texts(css(".sign")) == ["Open with the full menu"]
  tab.click("Hot water failed")
  expect tab.texts(css(".sign")) == ["Wait an essential check failed"]
  tab.click("Hot water failed")
  expect tab.texts(css(".sign")) == [unfinished]
  tab.click("Hot water passed")
  expect tab.texts(css(".sign")) == ["Open with the full menu"]
}

test "the doors open once the last essential check passes, and shut again on a fresh start" {
  expect open_tab("/").texts(css(".sign")) == [unfinished]
  tab = checks_after([], left: ["Drains"])
  for step in ["Next: Follow-ups", "Next: Decision", "Copy a summary", "Checks"] {
    tab.click(step)
    expect tab.texts(css(".sign")) == [unfinished] and tab.is_visible("Not checked: Drains.")
  }

  expect (tab.copied() else "").lines().has("Not checked: Drains.")
  tab.click("Drains passed")
  tab.reload()
  tab.click("Decision")
  expect tab.texts(css(".sign")) == ["Open with the full menu"] and tab.count(css(".left")) == 0
  expect tab.is_visible("$1,637 of $1,637 an hour")

  tab.click("Start over")
  expect tab.texts(css(".sign")) == [unfinished] and tab.is_visible(none_checked)
  tab.click("Undo")
  expect tab.texts(css(".sign")) == ["Open with the full menu"]
}

test "two tabs add to one report, which outlasts a reload" {
  (first, second) = (checks_after([]), open_tab("/"))
  first.click("June absent")
  second.click("Sam absent")
  expect first.texts(css(".sign")) == ["Wait nobody's at the counter"]
  second.reload()
  expect second.is_checked("June absent") and second.is_checked("Sam absent")
}

test "the countdown runs, can be moved, and carries on after a reload" {
  tab = open_tab("/")
  expect tab.is_visible("40 min to opening")
  tab.click("Open 5 minutes later")
  wait(620s)
  expect tab.is_visible("35 min to opening")
  tab.reload()
  tab.click("Open 5 minutes earlier")
  expect tab.is_visible("30 min to opening")
  wait(31m)
  expect tab.is_visible("Past opening time")
}

test "starting over can be undone, even if it's pressed twice" {
  tab = open_tab("/")
  tab.click("Cold fryer, absent cook")
  tab.double_click("Start over")
  expect not tab.is_checked("Fryer 1 failed")
  tab.click("Undo")
  expect tab.is_checked("Fryer 1 failed") and tab.is_checked("Marco absent")
  expect tab.texts(css(".tally")) == ["2 failed · 3 to answer"]
}

test "Undo doesn't erase a failure that was reported afterward" {
  tab = open_tab("/")
  tab.click("Oven failed")
  tab.click("Start over")
  tab.click("Pest check failed")
  tab.click("Undo")
  expect tab.is_checked("Pest check failed")
  expect tab.is_visible("The new report has changed since then, so it was kept.")
}

test "nor a pass, even one that was taken back" {
  tab = open_tab("/")
  clicking(tab, ["Oven failed", "Start over", "Drains passed"])
  is_kept = each(true, false)
  if not is_kept { tab.click("Drains passed") }
  tab.click("Undo")
  expect tab.is_checked("Drains passed") == is_kept and not tab.is_checked("Oven failed")
}

test "nor a failure from another tab, which this one slept through" {
  other = open_tab("/")
  other.click("Pest check failed")
  with_pests = stored_text(other)
  other.close()

  tab = open_tab("/")
  tab.click("Cold fryer, absent cook")
  tab.click("Replace it")
  wait(1m)
  tab.click("Start over")
  store_text(tab, with_pests, is_heard: false)
  tab.click("Undo")
  tab.reload()
  expect tab.is_checked("Pest check failed")
}

test "nor one that a second Start over has put aside" {
  (first, second) = (open_tab("/"), open_tab("/"))
  first.click("Oven failed")
  first.click("Start over")
  second.click("Pest check failed")
  second.click("Start over")
  first.click("Undo")
  second.click("Undo")
  expect failures(first) == ["Pest check"]
}

test "nor one that the sample had too" {
  tab = open_tab("/")
  tab.click("Sam absent")
  clicking(tab, ["No hot water", "Replace it", "Hot water failed", "Hot water failed", "Undo"])

  expect tab.is_checked("Hot water failed")
}

test "Undo brings back the report that was saved, even if this tab hadn't heard of it" {
  other = open_tab("/", browser: "other")
  other.click("Pest check failed")

  tab = open_tab("/")
  tab.click("Oven failed")
  store_text(tab, stored_text(other), is_heard: false)
  tab.click("Start over")
  tab.click("Undo")
  expect failures(tab) == ["Pest check"]
}

test "an old report is flagged, and keeps the doors shut until it's replaced" {
  yesterday = open_tab("/")
  yesterday.click("Hot water failed")
  yesterday.close()
  wait(23h)
  tab = open_tab("/")
  expect tab.is_visible("This report is from an earlier shift.")
    and tab.is_checked("Hot water failed")
  tab.click("Start today's checks")
  expect tab.count(css(".notice")) == 0 and tab.is_visible("40 min to opening")
}

// A test can't stop the page's timers as sleep does, so this report grows old between two ticks.
test "a device that slept overnight doesn't wake to yesterday's sign" {
  set_time_limit(120s)
  tab = open_tab("/")
  wait(5s)
  tab.click("Start over")
  tab.hide()
  wait(12h + 1s)
  tab.show()
  expect tab.texts(css(".sign")) == ["Wait the checks are out of date"]
}

test "a damaged report keeps the doors shut, whatever is pressed, until the checks start again" {
  tab = open_tab("/")
  tab.click("Hot water failed")
  store_text(tab, "oops")
  tab.reload()
  expect_a_lost_report(tab)
  clicking(tab, ["Open 5 minutes later", "Hot water failed", "Hot water failed", "Oven failed"])

  tab.reload()
  tab.click("Decision")
  expect_a_lost_report(tab)
  expect tab.count(css(".figures")) == 0 and tab.count(css(".job")) == 0
  tab.click("Copy a summary")
  expect tab.copied() == """
    Keep the doors closed for now. The saved report couldn't be read, so an essential check may have failed. Start the checks again.
    Report begun on 1 March 2027 at 9:00 AM.
    {none_checked}
    Failed: The oven won't heat.
    """

  tab.click("Start today's checks")
  expect tab.texts(css(".sign")) == [unfinished] and tab.count(css(".notice")) == 0
  tab.click("Undo")
  expect_a_lost_report(tab)
}

test "damage is noticed by a tab that's open, even one that slept through it" {
  tab = open_tab("/")
  tab.click("Hot water failed")
  store_text(tab, each("oops", ""), is_heard: each(true, false))
  tab.click("Open 5 minutes later")
  expect_a_lost_report(tab)
}

test "a report that vanishes from under an open tab is lost, and not clean" {
  tab = open_tab("/")
  tab.click("Hot water failed")
  store_text(tab, none, is_heard: each(true, false))
  tab.click("Open 5 minutes later")
  expect_a_lost_report(tab)
  tab.reload()
  expect_a_lost_report(tab)
}

test "the loss is saved as soon as it's noticed" {
  tab = open_tab("/")
  tab.click("Hot water failed")
  tab.reload()
  store_text(tab, none)
  tab.reload()
  expect_a_lost_report(tab)
}

fn expect_a_lost_report(tab: BrowserTab) {
  expect tab.is_visible("The saved report couldn't be read.")
  expect tab.texts(css(".sign")) == ["Wait the checks need redoing"]
}

test "every step fits a small phone" {
  set_time_limit(120s)
  tab = open_tab("/")
  tab.resize(360, 740)
  tab.click("A rough Monday")
  for link in ["Checks", "Next: Follow-ups", "Next: Decision", "Rules"] {
    tab.click(link)
    expect not tab.overflows_horizontally(css("html"))
  }
}

test "a failure that can't be saved still keeps the doors shut" {
  tab = open_tab("/")
  tab.set_storage_full(true)
  tab.click("Hot water failed")
  tab.click("Oven failed")
  expect tab.texts(css(".sign")) == ["Wait an essential check failed"]
}

// A test can't kill the browser, so this does what a kill does, and takes back a save to :local.
test "a failure outlasts a browser that's killed just after it's marked" {
  tab = open_tab("/")
  tab.click("Oven failed")
  on_disk = tab.stored(:local, "morning")
  tab.click("Pest check failed")
  tab.store(:local, "morning", on_disk, is_heard: false)
  tab.reload()
  expect tab.texts(css(".sign")) == ["Wait an essential check failed"]
}

test "a report that an earlier release left in :local counts until it's replaced" {
  tab = open_blank_tab()
  tab.store(
    :local,
    "morning",
    `{"began_at":"2027-03-01T09:00:00Z","opens_at":"2027-03-01T09:40:00Z","report":{"failed":["pests"],"stock":[],"training":[],"spares":[]}}`,
  )
  tab.visit("/")
  expect tab.texts(css(".sign")) == ["Wait an essential check failed"]
  tab.click("Oven failed")
  tab.reload()
  expect failures(tab) == ["Pest check", "Oven"]
  expect unchecked(tab) == essentials.filter(name => name != "Pest check")
  tab.click("Start over")
  tab.reload()
  expect tab.texts(css(".sign")) == [unfinished] and tab.count(css(".tile.failed")) == 0
}

test "a report that said Open in the last release has its essential checks still to make" {
  tab = open_tab("/")
  store_text(
    tab,
    `{"began_at":"2027-03-01T09:00:00Z","opens_at":"2027-03-01T09:40:00Z","report":{"failed":["oven"],"stock":[],"training":[],"spares":[],"is_lost":false},"marks":1}`,
  )
  tab.reload()
  expect tab.texts(css(".sign")) == [unfinished] and tab.is_visible(none_checked)
  expect failures(tab) == ["Oven"]
}

test "a morning on which everything fails still gets an answer" {
  tab = open_tab("/")
  for check in Check.all {
    tab.click("{check.label} {if check.area == :crew { "absent" } else { "failed" }}")
  }

  tab.click("Decision")
  expect tab.count(css(".off")) == 18 + 6
  expect tab.count(css(".job")) == 22 and tab.count(css(".essential")) == 6
}

// How many essential checks are in one of a saved report's lists.
fn essentials_in(saved: Str, list: Str) -> Int {
  rest = saved.cut_text("\"{list}\":").1 else panic("the list was saved")
  names = rest.cut(']').0
  ["hot_water", "walk_in", "hood", "pests", "drains", "hazards"].count(name => names.contains(name))
}

test "no run of clicks breaks the page, or shows a sign that the saved report doesn't bear out" {
  set_time_limit(120s)
  tab = open_tab("/")
  tab.click(each("Cold fryer, absent cook", "A rough Monday", "No hot water"))
  tab.click(each("Next: Follow-ups", "Decision"))
  for _ in 0..25 {
    tab.run_random_steps(1)
    saved = stored_text(tab) else panic("the sample was saved")
    is_unsafe = essentials_in(saved, "failed") > 0

    // Only the Rules have no sign.
    if tab.is_visible("Copper Hen's rules") { continue }
    expect tab.count(css(".sign")) == 1
    expect (tab.texts(css(".sign")) == ["Wait an essential check failed"]) == is_unsafe
    if essentials_in(saved, "passed") < 6 { expect tab.texts(css(".sign strong")) == ["Wait"] }
  }
}

test "yesterday's pests don't turn into Open with one click" {
  yesterday = checks_after(["Pest check failed"], left: ["Pest check"])
  yesterday.close()
  wait(13h)
  tab = open_tab("/")
  tab.click("Start today's checks")
  expect tab.texts(css(".sign")) == [unfinished] and unchecked(tab) == essentials
}
