// When a report grows old, on the lead's own clock. Moments are in UTC, and Chicago is six hours
// behind that.
import random
import test_tabs { css, open_tab, wait }
import time
import ./helpers {
  checks_after, clicking, come_back_at, decision_after, essentials, failures, follow_ups_after,
  opening_note, pass_essentials, set_opening, unchecked, unfinished, visit_at,
}

with test_tabs

const out_of_date = "Wait the checks are out of date"

test "an old report is flagged, and keeps the doors shut until it's replaced" {
  yesterday = open_tab("/")
  yesterday.click("Hot water failed")
  yesterday.close()
  wait(23h)
  tab = open_tab("/")
  expect tab.is_visible("This report is from an earlier shift.")
    and tab.is_checked("Hot water failed")
  tab.click("Start today's checks")
  expect tab.count(css(".notice")) == 0 and tab.is_visible("40 min to opening")
}

test "yesterday's pests don't turn into Open with one click" {
  yesterday = checks_after(["Pest check failed"], left: ["Pest check"])
  yesterday.close()
  wait(13h)
  tab = open_tab("/")
  tab.click("Start today's checks")
  expect tab.texts(css(".sign")) == [unfinished] and unchecked(tab) == essentials
}

// A test can't stop the page's timers as sleep does, so this report grows old between two ticks.
test "a device that slept overnight doesn't wake to yesterday's sign" {
  set_time_limit(120s)
  tab = open_tab("/")
  wait(5s)
  tab.click("Start over")
  tab.hide()
  wait(12h + 1s)
  tab.show()
  expect tab.texts(css(".sign")) == ["Wait the checks are out of date"]
}

test "a report grows old in a tab that's left open" {
  set_time_limit(120s)
  tab = decision_after(["Sam absent"])
  wait(12h - 1m)
  tab.click("Copy a summary")
  expect (tab.copied() else "").starts_with("Open with the full menu.")
  wait(2m)
  tab.click("Copy a summary")
  expect (tab.copied() else "").starts_with("This report is from an earlier shift.")
}

test "an old report's summary begins with a warning, even after it's been worked on" {
  decision_after(["Sam absent"]).close()
  wait(23h)
  tab = open_tab("/")
  clicking(tab, ["Open 5 minutes later", "Sam absent", "Decision", "Copy a summary"])

  expect tab.copied() == """
    This report is from an earlier shift. Don't open on it.
    Keep the doors closed for now. Anything may have failed or run out since these checks were made. Start the checks again.
    Report begun on 1 March 2027 at 9:00 AM.
    """
}

test "yesterday's answers put nothing on sale today" {
  yesterday = follow_ups_after(["Daily delivery failed"])
  clicking(yesterday, ["Tick all", "We have these"])
  expect yesterday.texts(css(".sign")) == ["Open with the full menu"]
  yesterday.close()
  wait(24h)

  tab = open_tab("/")
  tab.click("Decision")
  expect tab.texts(css(".sign strong")) == ["Wait"]
  expect not tab.is_visible("Today's menu") and tab.count(css(".figures")) == 0
}

test "last night's passes open the doors until 4:00 am, and no later" {
  night = come_back_at(
    decision_after(["Oven failed"], at: "2027-03-02T04:30:00Z"),
    "2027-03-02T09:59:00Z",
  )
  night.click("Decision")
  expect night.texts(css(".sign")) == ["Open with a shorter menu"]
  expect night.is_visible("$1,541 of $1,637 an hour") and not night.is_visible("Same as last time")
  wait(1m)
  expect night.texts(css(".sign")) == [out_of_date] and night.is_visible("Same as last time")

  tab = come_back_at(night, "2027-03-02T15:30:00Z")
  expect tab.texts(css(".sign")) == [out_of_date]
  tab.click("Same as last time")
  expect failures(tab) == ["Oven"]
  expect unchecked(tab) == essentials
}

test "a report that's begun at 3:30 am or 10:20 am has its twelve hours" {
  (begun, last_minute) = each(
    ("2027-03-01T09:30:00Z", "2027-03-01T21:29:00Z"),
    ("2027-03-01T16:20:00Z", "2027-03-02T04:19:00Z"),
  )
  tab = come_back_at(decision_after(["Sam absent"], at: begun), last_minute)
  expect tab.texts(css(".sign")) == ["Open with the full menu"]
  wait(75s)
  expect tab.texts(css(".sign")) == [out_of_date]
}

test "the forecast doesn't count on a repair that's due at 4:00 am" {
  tab = decision_after(["Pest check failed"], at: "2027-03-02T05:50:00Z")
  set_opening(tab, "00:30")
  expect opening_note(tab) == [
    "The doors can open at 3:50 AM, 3 hours 20 minutes late.",
    "Have pest control clear the kitchen (start by 11:50 PM)",
  ]
  wait(10m)
  expect opening_note(tab) == [
    "No opening is in sight.",
    "Have pest control clear the kitchen (this report would be old by the time it's due)",
  ]
}

// When each zone's clocks show midnight and then 4:00 am, in UTC. These were worked out by hand.
table Night      | zone: Str            | midnight: Str          | four_am: Str {
  in_utc         | "UTC"                | "2027-03-03T00:00:00Z" | "2027-03-03T04:00:00Z"
  ahead          | "Asia/Kathmandu"     | "2027-03-31T18:15:00Z" | "2027-03-31T22:15:00Z"
  new_year       | "Pacific/Kiritimati" | "2027-12-31T10:00:00Z" | "2027-12-31T14:00:00Z"
  leap_day       | "Pacific/Honolulu"   | "2028-02-29T10:00:00Z" | "2028-02-29T14:00:00Z"
  clocks_forward | "America/Chicago"    | "2027-03-14T06:00:00Z" | "2027-03-14T09:00:00Z"
  clocks_back    | "America/Chicago"    | "2027-11-07T05:00:00Z" | "2027-11-07T10:00:00Z"
  back_at_four   | "Europe/Helsinki"    | "2027-10-30T21:00:00Z" | "2027-10-31T02:00:00Z"
}

fn moment(text: Str) -> Moment { time.parse(text) else panic("that's a time") }

test "whenever and wherever it's begun, a report opens the doors for twelve hours or until 4:00 am" {
  set_time_limit(120s)
  night = Night.all[each(0..Night.all.size)]
  (earliest, latest) = each((0, 1), (1, 6 * 60), (6 * 60, 20 * 60), (20 * 60, 24 * 60))
  var rng = random.new(Int(night))
  begun = moment(night.midnight) - 1m * (latest - rng.below(latest - earliest))
  ends = min(begun + 12h, moment(night.four_am))

  first = visit_at("{begun}", zone: night.zone)
  pass_essentials(first)
  first.close()
  for (at, is_old) in [
    (ends - 1m, false),
    (ends + 1s, true),
    (ends + 1m * (1 + rng.below(1440)), true),
  ] {
    tab = visit_at("{at}", zone: night.zone)
    expect tab.texts(css(".sign")) == [if is_old { out_of_date } else { "Open with the full menu" }]
    expect tab.is_visible("Same as last time") == is_old
    tab.close()
  }
}
