import test_tabs { BrowserTab, css, open_tab, wait }
import ./helpers { at_10_20, set_opening, stored_text, visit_at }

with test_tabs

fn saved_opening(tab: BrowserTab) -> Text {
  saved = stored_text(tab) else panic("the time was saved")
  rest = saved.cut_text(`"opens_at":"`).1 else panic("a morning has an opening time")
  rest.first_bytes("2027-03-01T09:00".size)
}

test "the opening time is shown, can be typed or nudged, and outlasts a reload" {
  tab = visit_at(at_10_20)
  expect tab.value("Opening time") == "11:00"
  set_opening(tab, "11:30")
  expect tab.texts(css("[role=timer]")) == ["70 min to opening"]
  tab.click("Open 5 minutes earlier")
  tab.reload()
  expect tab.value("Opening time") == "11:25"
}

test "the countdown runs, can be moved, and carries on after a reload" {
  tab = open_tab("/")
  expect tab.is_visible("40 min to opening")
  tab.click("Open 5 minutes later")
  wait(620s)
  expect tab.is_visible("35 min to opening")
  tab.reload()
  tab.click("Open 5 minutes earlier")
  expect tab.is_visible("30 min to opening")
  wait(31m)
  expect tab.is_visible("Past opening time")
}

test "the countdown drops as the clock's minute changes" {
  tab = visit_at(at_10_20)
  wait(28s)
  expect tab.is_visible("40 min to opening")
  wait(1s)
  expect tab.is_visible("39 min to opening")
}

test "a typed time is the nearest such time to now, and the later of two" {
  tab = visit_at(at_10_20)

  // Chicago is six hours behind UTC.
  for (typed, meant) in [
    ("09:00", "2027-03-01T15:00"),
    ("00:00", "2027-03-01T06:00"),
    ("22:20", "2027-03-02T04:20"),
    ("22:21", "2027-03-01T04:21"),
  ] {
    set_opening(tab, typed)
    expect saved_opening(tab) == meant
  }
}

test "late at night, an early time is tomorrow's" {
  tab = visit_at("2027-03-02T05:50:00Z")
  set_opening(tab, "00:15")
  expect tab.is_visible("25 min to opening")
}

test "a typed time allows for a change of the clocks" {
  (moment, typed, left) = each(
    ("2027-03-14T07:30:00Z", "03:15", 45),  // It's 1:30, and the hour from 2:00 is skipped.
    ("2027-11-07T06:10:00Z", "01:30", 20),  // It's 1:10, for the first time that night.
    ("2027-11-07T07:10:00Z", "01:30", 20),  // It's 1:10 again.
  )
  tab = visit_at(moment)
  set_opening(tab, typed)
  expect tab.is_visible("{left} min to opening")
}
