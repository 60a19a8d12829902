import test_tabs { BrowserTab, css, open_blank_tab, open_tab, wait }
import time

pub const essentials: List<Text> = [
  "Hot water", "Walk-in cooler", "Hood system", "Pest check", "Drains", "Other hazards",
]

pub const heater = "Get the water heater running"

pub const unfinished = "Wait the checks aren't finished"

pub const none_checked =
  "Not checked: Hot water, Walk-in cooler, Hood system, Pest check, Drains and Other hazards."

// Partway through the minute of 10:20 am on 1 March, in Chicago.
pub const at_10_20 = "2027-03-01T16:20:31Z"

pub fn clicking(tab: BrowserTab, controls: [Str]) {
  for control in controls { tab.click(control) }
}

pub fn pass_essentials(tab: BrowserTab, left: [Str] = []) {
  for name in essentials {
    if not left.has(name) { tab.click("{name} passed") }
  }
}

pub fn set_opening(tab: BrowserTab, typed: Str) {
  tab.type("Opening time", typed)
  tab.press("enter")
}

pub fn set_minutes(tab: BrowserTab, job: Str, typed: Str) {
  tab.type("Minutes: {job}", typed)
  tab.click("Set minutes: {job}")
}

pub fn confirm(tab: BrowserTab, job: Str) { clicking(tab, ["Mark done: {job}", "It passes"]) }

// A visit at a moment that's given in UTC. A test's clock starts at 9:00 am on 1 March 2027.
pub fn visit_at(moment: Str, zone: Str = "America/Chicago") -> BrowserTab {
  tab = open_blank_tab()
  tab.set_time_zone(zone)
  wait(((time.parse(moment) else panic("that's a time")) - Clock.now()).round_up(1ms))
  tab.visit("/")
  tab
}

// Closes the page, and opens it again at a moment that's given in UTC.
pub fn come_back_at(tab: BrowserTab, moment: Str) -> BrowserTab {
  tab.close()
  visit_at(moment)
}

// Comes back at 9:30 am, some days after 1 March.
pub fn next_morning(tab: BrowserTab, days: Int = 1) -> BrowserTab {
  come_back_at(tab, "2027-03-{(1 + days).zero_pad(2)}T15:30:00Z")
}

// The page on a later morning, after these were pressed at 10:20 am on 1 March.
pub fn morning_after(controls: [Str], days: Int = 1) -> BrowserTab {
  tab = visit_at(at_10_20)
  clicking(tab, controls)
  next_morning(tab, days: days)
}

// A first visit, on which the lead passes every essential check but those that are left, and then
// makes these marks. Unless it's given a moment, it's at 9:00 am in UTC.
pub fn checks_after(marks: [Str], left: [Str] = [], at: Str? = none) -> BrowserTab {
  tab = if at is some(moment) { visit_at(moment) } else { open_tab("/") }
  pass_essentials(tab, left: left)
  clicking(tab, marks)
  tab
}

// These two go on from there to the later steps, and answer nothing.
pub fn follow_ups_after(marks: [Str]) -> BrowserTab {
  checks_after(marks.list() + ["Next: Follow-ups"])
}

pub fn decision_after(marks: [Str], left: [Str] = [], at: Str? = none) -> BrowserTab {
  checks_after(marks.list() + ["Next: Follow-ups", "Next: Decision"], left: left, at: at)
}

// A sample's Decision, in the minute of 10:20 am.
pub fn sample_decision(sample: Str) -> BrowserTab {
  tab = visit_at(at_10_20)
  clicking(tab, [sample, "Decision"])
  tab
}

// The brief's morning, with every follow-up answered as the page suggests.
pub fn cold_fryer_interview() -> BrowserTab {
  tab = follow_ups_after(["Fryer 1 failed", "Marco absent"])
  clicking(tab, [
    "Confirm training", "Confirm training", "Yes, it works", "Yes, we do", "Yes, we do",
  ])
  tab
}

// The same morning with less room on the spare, which costs the onion rings and changes two meals.
pub fn slow_spare_interview() -> BrowserTab {
  tab = cold_fryer_interview()
  tab.click("Change: Can you use the countertop fryer?")
  tab.type(css(".capacity input"), "49")
  tab.click("Yes, it works")
  tab
}

pub fn cold_fryer_decision() -> BrowserTab {
  tab = cold_fryer_interview()
  tab.click("Next: Decision")
  tab
}

pub fn slow_spare_decision() -> BrowserTab {
  tab = slow_spare_interview()
  tab.click("Next: Decision")
  tab
}

// What the browser has saved of the report.
pub fn stored_text(tab: BrowserTab) -> Text? { tab.stored(:unsent, "morning") }

// Changes that from outside the page. A tab that's asleep doesn't hear of it.
pub fn store_text(tab: BrowserTab, text: Str?, is_heard: Bool = true) {
  tab.store(:unsent, "morning", text, is_heard: is_heard)
}

pub fn failures(tab: BrowserTab) -> List<Text> { tab.texts(css(".tile.failed b")) }
pub fn unchecked(tab: BrowserTab) -> List<Text> { tab.texts(css(".tile.unchecked b")) }

pub fn opening_note(tab: BrowserTab) -> List<Text> {
  tab.texts(css(".opening-note .when, .opening-note li"))
}

// Each line of the timeline, without the repairs that it names.
pub fn forecast(tab: BrowserTab) -> List<Text> {
  parts = tab.texts(css(".timeline .at, .timeline .decision, .timeline .takings"))
  parts.chunks(3).map(line => line.join(", "))
}
