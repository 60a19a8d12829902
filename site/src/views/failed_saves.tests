// What the page does when the browser won't save its report.
import random
import test_tabs { BrowserTab, css, open_tab, wait }
import ./helpers {
  checks_after, clicking, cold_fryer_interview, essentials, failures, morning_after,
  pass_essentials, set_minutes, store_text, stored_text, unchecked,
}

with test_tabs

const not_saved = "This report isn't saved."

test "a failure that can't be saved still keeps the doors shut" {
  tab = open_tab("/")
  tab.set_storage_full(true)
  tab.click("Hot water failed")
  tab.click("Oven failed")
  expect tab.texts(css(".sign")) == ["Wait an essential check failed"]
}

test "every step says that the report isn't saved, until it is" {
  tab = checks_after([])
  tab.set_storage_full(true)
  tab.click("Oven failed")
  while tab.is_visible("Dismiss") { tab.click("Dismiss") }
  tab.click("Drains failed")
  for step in ["Follow-ups", "Decision", "Rules", "Checks"] {
    tab.click(step)
    expect tab.is_visible(not_saved)
  }

  tab.set_storage_full(false)
  tab.click("Fryer 2 failed")
  expect not tab.is_visible(not_saved)
  tab.reload()
  expect failures(tab) == ["Drains", "Fryer 2", "Oven"]
}

test "a tab saves by itself within 15 seconds of there being room" {
  tab = open_tab("/")
  tab.click("Oven failed")
  tab.set_storage_full(true)
  tab.click("Open 5 minutes later")
  expect tab.is_visible(not_saved)
  tab.set_storage_full(false)
  wait(15s)
  expect not tab.is_visible(not_saved)
  tab.reload()
  expect failures(tab) == ["Oven"] and tab.value("Opening time") == "09:45"
}

test "a tab that can never save still works through a morning" {
  tab = open_tab("/")
  tab.set_storage_full(true)
  pass_essentials(tab)
  clicking(tab, ["Flat-top failed", "Next: Follow-ups", "Yes, it works", "Decision"])
  wait(1m)
  expect tab.texts(css(".sign")) == ["Open with the full menu"]
  expect tab.texts(css(".huddle li")).any(job => job.starts_with("Set up the panini press"))
}

// A tab in which the six checks passed, and then Oven failed while storage was full.
fn with_an_unsaved_oven() -> BrowserTab {
  tab = checks_after([])
  tab.set_storage_full(true)
  tab.click("Oven failed")
  tab.set_storage_full(false)
  tab
}

test "a tab whose save failed takes in another's failure, and keeps its own" {
  earlier = if each(true, false) { some(open_tab("/")) } else { none }
  first = with_an_unsaved_oven()
  second = earlier else open_tab("/")
  second.click("Pest check failed")
  wait(1m)
  for tab in [first, second] {
    expect failures(tab) == ["Pest check", "Oven"] and not tab.is_visible(not_saved)
    clicking(tab, ["Decision", "Copy a summary"])
    expect tab.texts(css(".sign")) == ["Wait an essential check failed"]
    expect (tab.copied() else "").starts_with("Keep the doors closed for now. There are signs of")
    expect tab.count(css(".huddle li")) == 0
  }
}

test "a tab whose save failed goes on saving after another tab has" {
  tab = with_an_unsaved_oven()
  open_tab("/").click("Open 5 minutes later")
  tab.click("Drains failed")
  expect not tab.is_visible(not_saved)
  tab.reload()
  expect tab.texts(css(".sign")) == ["Wait an essential check failed"]
  expect failures(tab) == ["Drains", "Oven"] and tab.value("Opening time") == "09:45"
}

test "a failure that both tabs had saved stays lifted, and what's dropped is owned up to" {
  (first, second) = (checks_after([], left: ["Drains"]), open_tab("/"))
  first.click("Oven failed")
  first.set_storage_full(true)
  first.click("Drains passed")
  first.set_storage_full(false)
  second.click("Oven failed")
  wait(1m)
  expect failures(first) == [] and unchecked(first) == ["Drains"]
  expect first.screen().contains("but not your other unsaved changes")
  expect not second.screen().contains("unsaved")
}

test "a tab that slept through another's save takes it in within a minute" {
  other = open_tab("/", browser: "other")
  other.click("Pest check failed")
  tab = if each(true, false) { with_an_unsaved_oven() } else { checks_after([]) }
  store_text(tab, stored_text(other), is_heard: false)
  wait(1m)
  expect tab.texts(css(".sign")) == ["Wait an essential check failed"]
}

test "a tab whose save failed stops offering to carry over once today's report is begun" {
  set_time_limit(120s)
  first = with_an_unsaved_oven()
  wait(24h)
  expect first.is_visible("Same as last time")
  second = open_tab("/")
  clicking(second, ["Start today's checks", "Drains failed"])
  wait(1m)
  expect not first.is_visible("Same as last time")
  expect first.is_checked("Drains failed") and second.is_checked("Drains failed")
}

test "a failure that wasn't saved doesn't turn back to Open, in another tab or after a reload" {
  (tab, other) = (checks_after([]), open_tab("/"))
  tab.set_storage_full(true)
  tab.click(each("Pest check failed", "Oven failed"))
  tab.reload()
  expect tab.texts(css(".sign strong")) == ["Wait"]
  expect other.texts(css(".sign")) == ["Wait the checks need redoing"]
}

test "a harmless change that wasn't saved costs the saved report nothing" {
  tab = checks_after(["Oven failed"], left: ["Drains"])
  tab.set_storage_full(true)
  clicking(tab, ["Drains passed", "Open 5 minutes later"])
  tab.reload()
  expect failures(tab) == ["Oven"] and unchecked(tab) == ["Drains"]
}

test "carrying over while storage is full costs the saved report nothing" {
  tab = morning_after(["Drains passed", "Oven failed"])
  tab.set_storage_full(true)
  tab.click("Same as last time")
  tab.reload()
  expect failures(tab) == ["Oven"] and tab.is_visible("Same as last time")
}

// Each of these changes the report, and starts and ends on the checklist.
type Move = toggle_failure | toggle_pass | delay | answer | change_repair | start_over

fn make(tab: BrowserTab, move: Move, edit rng: random.Rng) {
  match move {
    :toggle_failure => tab.click("{["Oven", "Drains", "Soda fountain"][rng.below(3)]} failed")
    :toggle_pass => tab.click("{essentials[rng.below(6)]} passed")
    :delay => tab.click("Open 5 minutes later")
    :answer => {
      if not tab.is_checked("Soda fountain failed") { tab.click("Soda fountain failed") }
      tab.click("Next: Follow-ups")
      if tab.is_visible("Yes, we do") {
        tab.click("Yes, we do")
      } else {
        make(tab, :delay, edit rng)
      }
    }
    :change_repair => {
      if not tab.is_checked("Oven failed") { tab.click("Oven failed") }
      tab.click("Decision")
      set_minutes(tab, "Repair the oven", "{100 + rng.below(600)}")
    }
    :start_over => tab.click("Start over")
  }

  if tab.count(css(".checklist")) == 0 { tab.click("Checks") }
}

fn marks(tab: BrowserTab) -> List<Text> {
  tab.texts(css(".sign, .tile.failed b, .tile.unchecked b, .tally")) + [tab.value("Opening time")]
}

test "after each random move, the report is either said not to be saved, or is" {
  set_time_limit(120s)
  var rng = random.new(each(0..3))
  (tab, witness) = (checks_after([]), open_tab("/", browser: "witness"))
  for _ in 0..30 {
    is_full = rng.below(3) > 0
    tab.set_storage_full(is_full)
    make(tab, Move.all[rng.below(Move.all.size)], edit rng)
    wait(11s)  // Any toast has gone.
    expect tab.is_visible(not_saved) == is_full
    if is_full { continue }
    store_text(witness, stored_text(tab))
    expect marks(witness) == marks(tab)
  }
}

test "the warning of an unsaved report stays in view at the foot of a small phone's checklist" {
  set_time_limit(120s)
  tab = open_tab("/")
  tab.resize(360, 740)
  tab.set_storage_full(true)
  tab.click("Sam absent")
  expect tab.bounding_box(css("h1")).y < 0.0 and tab.bounding_box(css(".unsaved")).y == 0.0
  expect not tab.overflows_horizontally(css("html"))
}

// Fails a check, passes one or moves the opening time. It lifts no failure, and notes any new one.
fn report_something(tab: BrowserTab, edit failed: Set<Text>, edit rng: random.Rng) {
  names = ["Drains", "Fryer 2", "Oven", "Soda fountain", "Shake machine"]
  name = names[rng.below(names.size)]
  match rng.below(4) {
    0 => tab.click("Open 5 minutes later")
    1 => for left in unchecked(tab) {
      if not failed.has(left) { tab.click("{left} passed") }
    }
    else => if not tab.is_checked("{name} failed") {
      tab.click("{name} failed")
      failed.add(name)
    }
  }
}

test "whichever saves fail, two tabs come to one report, with every failure that either marked" {
  set_time_limit(120s)
  var rng = random.new(each(0..4))
  tabs = [open_tab("/"), open_tab("/")]
  for _ in 0..5 {
    var failed = Set<Text>()
    for _ in 0..6 {
      tabs[0].set_storage_full(rng.below(2) == 0)
      report_something(tabs[rng.below(2)], edit failed, edit rng)
    }

    tabs[0].set_storage_full(false)
    wait(1m)
    for tab in tabs {
      expect Set.of(failures(tab)) == failed and not tab.is_visible(not_saved)
    }

    expect marks(tabs[0]) == marks(tabs[1])
    tabs[0].click("Start over")
  }
}

// Each of these starts on the checklist, and can be done on the brief's morning in any order.
const news: List<List<Text>> = [
  ["Oven failed"],
  ["Drains failed"],
  ["Sam absent"],
  ["Hood system passed"],
  ["Open 5 minutes later"],
  ["Next: Follow-ups", "Change: Can you use the countertop fryer?", "No, we can't"],
  ["Next: Follow-ups", "Change: Do you have spare fryer oil?", "No, we're out"],
  [
    "Next: Follow-ups",
    "Change: Who here is trained for Fry?",
    "Priya is trained",
    "Nobody is trained",
  ],
  ["Start over"],
]

// What the Decision says can be sold in an hour, which is nothing while it says Wait.
fn takings(tab: BrowserTab) -> Int {
  tab.click("Decision")
  if tab.texts(css(".sign strong")) == ["Wait"] { return 0 }
  figure = tab.texts(css(".figures li:nth-child(3) b"))[0]
  figure.replace("$", "").replace(",", "").to_int() else panic("that's a sum of dollars")
}

test "whatever isn't saved, no other tab and no reload opens on more than the lead last said" {
  set_time_limit(120s)
  first = each(0..news.size)
  var rng = random.new(first)
  (tab, other) = (cold_fryer_interview(), open_tab("/"))
  expect takings(other) == 1601
  tab.set_storage_full(true)
  for controls in [news[first]] + rng.sample(news[..5], each(0, 2)) {
    clicking(tab, ["Checks"] + controls)
  }

  tab.click("Checks")
  (failed, most) = (failures(tab), takings(tab))
  tab.reload()
  for witness in [other, tab] {
    sales = takings(witness)
    witness.click("Checks")
    expect sales <= most
      and (sales == 0 or failed.all(name => witness.is_visible(css(".tile.failed b", text: name))))
  }
}
