// "Same as last time", from the button to what's saved.
import test_tabs { BrowserTab, css, wait }
import ./helpers {
  at_10_20, clicking, come_back_at, decision_after, essentials, failures, heater, morning_after,
  next_morning, opening_note, pass_essentials, set_minutes, set_opening, store_text, stored_text,
  unchecked, visit_at,
}

with test_tabs

const same = "Same as last time"
const blank = "Start today's checks"
const old_warning = "This report is from an earlier shift."
const refusal = "The report has changed, so nothing was carried over."

fn offers(tab: BrowserTab) -> List<Text> { tab.texts(css(".notice[role=alert] button")) }

test "a cold flat-top and the press that stands in for it are carried over" {
  tab = morning_after(["Flat-top failed", "Next: Follow-ups", "Yes, it works"])
  clicking(tab, ["Rules", same])
  for _ in 0..2 {
    expect failures(tab) == ["Flat-top"] and tab.texts(css(".tally")) == ["1 failed · 0 to answer"]
    expect tab.is_visible("90 min to opening") and tab.value("Opening time") == "11:00"
    tab.reload()
  }

  pass_essentials(tab)
  for _ in 0..2 {
    tab.click("Decision")
    expect tab.texts(css(".sign")) == ["Open with the full menu"]
    expect tab.texts(css(".huddle li")).any(job => job.starts_with("Set up the panini press"))
    tab.reload()
  }

  clicking(tab, ["Follow-ups", "Change: Can you use the panini press?", "No, we can't", "Decision"])
  expect tab.texts(css(".sign")) == ["Open with a shorter menu"]
  expect tab.is_visible("$1,299 of $1,637 an hour")
}

test "an absence and the training that covers it are carried over" {
  tab = morning_after(["Marco absent", "Next: Follow-ups", "Confirm training", "Confirm training"])
  tab.click(same)
  pass_essentials(tab)
  tab.click("Decision")
  expect tab.texts(css(".sign")) == ["Open with the full menu"]
  expect tab.texts(css(".huddle li"))
    == ["Move Priya from Salads to Fry.", "Move Sam from Counter to Salads."]
  clicking(tab, ["Checks", "Marco absent", "Decision"])
  expect tab.is_visible("Nothing changes. Everyone who's here works their usual station.")
}

// The Decision's sign, and what its menu is worth.
fn verdict(tab: BrowserTab) -> List<Text> {
  tab.click("Decision")
  tab.texts(css(".sign, .figures li:nth-child(3) b"))
}

test "last week's delivery is asked about again, with nothing ticked" {
  tab = morning_after(
    ["Daily delivery failed", "Next: Follow-ups", "Tick all", "We have these"],
    days: 7,
  )
  clicking(tab, [same, "Undo"])
  expect tab.is_visible(old_warning) and tab.texts(css(".tally")) == ["1 failed · 0 to answer"]
  wait(1s)
  tab.click(same)
  pass_essentials(tab)
  expect failures(tab) == ["Daily delivery"]
  expect verdict(tab) == ["Wait too little to sell", "$357"]
  tab.click("Answer now")
  expect tab.is_visible("We have none of these")
  clicking(tab, ["Tick all", "We have these"])
  expect verdict(tab) == ["Open with the full menu", "$1,637"]
  clicking(tab, ["Checks", "Daily delivery failed", "Daily delivery failed"])
  expect tab.texts(css(".sign")) == ["Wait too little to sell"]
}

test "last week's ticks for the delivery aren't left in a form that another tab has open" {
  first = morning_after(
    ["Daily delivery failed", "Next: Follow-ups", "Tick all", "We have these"],
    days: 7,
  )
  clicking(first, [
    "Follow-ups",
    "Change: Delivered stock is short or spoiled. What's good to use?",
  ])
  expect first.is_checked("Chicken breast")
  visit_at("2027-03-08T15:31:00Z").click(same)
  expect not first.is_checked("Chicken breast")
}

test "the spare oil is asked about again, but not the training or the spare fryer" {
  tab = morning_after([
    "Fryer 1 failed", "Marco absent", "Next: Follow-ups", "Confirm training", "Confirm training",
    "Yes, it works", "Yes, we do",
  ])
  tab.click(same)
  pass_essentials(tab)
  expect verdict(tab) == ["Open with a shorter menu", "$1,265"]
  tab.click("Answer now")
  expect tab.texts(css(".answer")) == ["Priya", "Sam", "Yes, for 60 portions an hour"]
  expect tab.texts(css("#question")) == ["Do you have spare fryer oil?"]
  tab.click("Yes, we do")
  expect verdict(tab) == ["Open with a shorter menu", "$1,601"]
}

test "last week's bottled tea doesn't count when the fountain fails again" {
  fountain = "Soda fountain failed"
  tab = morning_after([fountain, "Next: Follow-ups", "Yes, we do", "Checks", fountain], days: 7)
  tab.click(same)
  pass_essentials(tab)
  tab.click(fountain)
  expect tab.texts(css(".tally")) == ["1 failed · 1 to answer"]
  expect verdict(tab) == ["Open with a shorter menu", "$901"]
  clicking(tab, ["Answer now", "Yes, we do"])
  expect verdict(tab) == ["Open with a shorter menu", "$1,497"]
}

test "yesterday's passes aren't carried over, so one click never opens the doors" {
  yesterday = decision_after(["Oven failed"], at: at_10_20)
  expect yesterday.texts(css(".sign")) == ["Open with a shorter menu"]
  tab = next_morning(yesterday)
  tab.click(same)
  expect tab.texts(css(".sign")) == ["Wait the checks aren't finished"]
  expect unchecked(tab) == essentials
}

test "a sample that's carried over is still a sample, and has no passes" {
  tab = morning_after(["No hot water"])
  tab.click(same)
  expect failures(tab) == ["Hot water", "Oven"]
  expect unchecked(tab) == essentials[1..]
  expect tab.is_visible(css(".hanger .sample", text: "Sample"))
}

test "every repair that's carried over begins as not started, with its usual minutes" {
  yesterday = visit_at(at_10_20)
  clicking(yesterday, ["Hot water failed", "Oven failed", "Decision"])
  set_minutes(yesterday, heater, "200")
  clicking(yesterday, ["Under way: {heater}", "Not today: Repair the oven"])
  tab = next_morning(yesterday)
  clicking(tab, [same, "Decision"])
  expect tab.texts(css(".sign")) == ["Wait an essential check failed"]
  expect tab.texts(css(".progress"))
    == ["Not started, due at 10:15 AM", "Not started, due at 10:45 AM"]
  expect opening_note(tab) == [
    "The doors can open at 11:00 AM, on time, if the 5 checks that are left pass.",
    "{heater} (start by 10:15 AM)",
  ]
}

test "an opening time that's carried over keeps its time of day, and is the nearest such time" {
  (moment, left) = each(
    ("2027-03-02T18:00:00Z", "Past opening time"),   // It's noon.
    ("2027-03-03T05:30:00Z", "705 min to opening"),  // It's 11:30 pm.
    // It's 9:30 am, and the clocks have gone forward.
    ("2027-03-14T14:30:00Z", "105 min to opening"),
  )
  yesterday = visit_at(at_10_20)
  set_opening(yesterday, "11:15")
  tab = come_back_at(yesterday, moment)
  tab.click(same)
  expect tab.value("Opening time") == "11:15" and tab.texts(css("[role=timer]")) == [left]
}

test "a report that's carried over grows old twelve hours after the button was pressed" {
  today = morning_after(["Oven failed"])
  today.click(same)
  tab = come_back_at(today, "2027-03-03T03:29:00Z")
  expect offers(tab) == []
  wait(1m)
  expect tab.is_visible(old_warning) and offers(tab) == [blank, same]
  tab.click(blank)
  expect failures(tab) == [] and offers(tab) == []
}

// What the page says, if anything, and then the summary's line.
fn dates(tab: BrowserTab) -> List<Text> {
  clicking(tab, ["Decision", "Copy a summary"])
  copied = (tab.copied() else "").lines().filter(line => line.contains("begun"))
  tab.texts(css(".carried")) + copied.map(line => "{line}")
}

fn carried(begun: Str, earlier: Str) -> List<Text> {
  words = "Report begun on {begun}, and carried over from the one begun on {earlier}."
  advice = "Stock has to be confirmed again. Change any mark or answer that's different today."
  ["{words} {advice}", words]
}

test "the page and the summary name the report just before, until the lead starts over" {
  today = morning_after(["Oven failed"])
  expect dates(today) == ["Report begun on 1 March 2027 at 10:20 AM."]
  today.click(same)
  for step in ["Follow-ups", "Rules", "Checks"] {
    today.click(step)
    expect today.is_visible(css(".carried"))
  }

  expect dates(today) == carried("2 March 2027 at 9:30 AM", "1 March 2027 at 10:20 AM")

  tab = come_back_at(today, "2027-03-03T16:00:00Z")
  tab.click(same)
  expect failures(tab) == ["Oven"] and tab.value("Opening time") == "11:00"
  clicking(tab, ["Drains passed", "Sam absent", "Open 5 minutes later"])
  tab.reload()
  expect dates(tab) == carried("3 March 2027 at 10:00 AM", "2 March 2027 at 9:30 AM")

  tab.click("Start over")
  expect failures(tab) == [] and dates(tab) == ["Report begun on 3 March 2027 at 10:00 AM."]
}

test "the printout names the report that was carried over, once" {
  set_time_limit(120s)
  tab = morning_after(["Oven failed"])
  clicking(tab, [same, "Decision"])
  tab.set_printing(true)
  expect tab.texts(css(".stamp, .carried"))
    == carried("2 March 2027 at 9:30 AM", "1 March 2027 at 10:20 AM")[1..]
}

test "an old report's two buttons and its dates fit a small phone" {
  set_time_limit(120s)
  today = morning_after(["Oven failed"])
  today.click(same)
  tab = come_back_at(today, "2027-03-03T16:00:00Z")
  tab.resize(360, 740)
  expect offers(tab) == [blank, same] and not tab.overflows_horizontally(css("html"))
}

test "Undo brings the old report back, unless the new one has changed" {
  tab = morning_after(["Oven failed"])
  old_report = stored_text(tab)
  clicking(tab, [same, "Undo"])
  expect tab.is_visible(old_warning) and stored_text(tab) == old_report
  wait(1s)
  clicking(tab, [same, "Fryer 2 failed", "Undo"])
  expect failures(tab) == ["Fryer 2", "Oven"] and offers(tab) == []
  expect tab.is_visible("The new report has changed since then, so it was kept.")
}

test "another tab stops offering to carry over once today's report is begun" {
  first = morning_after(["Oven failed"])
  second = visit_at("2027-03-02T15:31:00Z")
  expect offers(second) == [blank, same]
  clicking(first, [blank, "Drains failed"])
  expect offers(second) == [] and failures(second) == ["Drains"]
}

test "a tab that slept while today's report was begun offers to carry over, but replaces nothing" {
  tab = morning_after(["Oven failed"])
  old_report = stored_text(tab)
  clicking(tab, [blank, "Drains failed"])
  todays = stored_text(tab)
  store_text(tab, old_report)
  tab.reload()
  store_text(tab, todays, is_heard: false)
  tab.click(same)
  expect stored_text(tab) == todays and failures(tab) == ["Drains"]
  expect tab.is_visible(refusal) and not tab.is_visible("Undo")
}

test "a failure that another tab added to the old report is carried over, even unheard" {
  tab = morning_after(["Oven failed"])
  oven_only = stored_text(tab)
  clicking(tab, ["Pest check failed", "Open 5 minutes later"])
  with_pests = stored_text(tab)
  store_text(tab, oven_only)
  store_text(tab, with_pests, is_heard: false)
  tab.click(same)
  expect failures(tab) == ["Pest check", "Oven"] and tab.value("Opening time") == "11:05"
}

test "a lost report can't be carried over, however old it grows" {
  set_time_limit(120s)
  tab = morning_after(["Oven failed"])
  is_heard = each(true, false)
  store_text(tab, each(some("oops"), none), is_heard: is_heard)
  tab.click(if is_heard { "Open 5 minutes later" } else { same })
  expect offers(tab) == [blank] and tab.texts(css(".sign")) == ["Wait the checks need redoing"]
  expect offers(come_back_at(tab, "2027-03-04T15:30:00Z")) == [blank]
}
