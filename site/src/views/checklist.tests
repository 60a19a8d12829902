import test_tabs { BrowserTab, css, open_tab, wait }
import ./helpers { clicking, failures, store_text, stored_text, unchecked }

with test_tabs

test "a slip onto a sample doesn't erase the lead's report" {
  tab = open_tab("/")
  tab.click("Pest check failed")
  tab.click("Cold fryer, absent cook")
  tab.reload()
  expect failures(tab) == ["Pest check"]
}

test "a sample asks before it takes the place of a report, even a lost one" {
  tab = open_tab("/")
  tab.click("Oven failed")
  if each(false, true) { store_text(tab, "oops") }
  saved = stored_text(tab)
  clicking(tab, ["Cold fryer, absent cook", "Keep it"])
  expect stored_text(tab) == saved
  clicking(tab, ["Cold fryer, absent cook", "Replace it"])
  expect failures(tab) == ["Fryer 1", "Marco"]
}

test "a sample asks before it erases a pass" {
  tab = open_tab("/")
  clicking(tab, ["Drains passed", "No hot water", "Keep it"])
  expect tab.is_checked("Drains passed") and not tab.is_checked("Hot water failed")
}

// This begins with the example in README.md.
test "a sample is ready to try, and is labelled until the lead starts over" {
  set_time_limit(120s)
  tab = open_tab("/")
  clicking(tab, [
    "Cold fryer, absent cook", "Next: Follow-ups", "Confirm training", "Confirm training",
    "Yes, it works", "Yes, we do", "Yes, we do", "Next: Decision",
  ])

  expect tab.texts(css(".sign")) == ["Open with a shorter menu"]
  expect tab.is_visible("$1,601 of $1,637 an hour")
  expect tab.texts(css(".off .name")) == ["Fried apple pie"]
  expect tab.texts(css(".best h3, .best .worth"))
    == ["Repair Fryer 1", "Restores $36 an hour and the full menu."]
  expect_label(tab, true)
  tab.reload()
  expect_label(tab, true)
  tab.click("Oven failed")
  expect_label(tab, true)
  tab.click("Start over")
  expect_label(tab, false)
  expect tab.texts(css(".sign strong")) == ["Wait"]
  tab.click("Undo")
  expect_label(tab, true)
  wait(13h)
  expect_label(tab, true)
}

fn expect_label(tab: BrowserTab, is_sample: Bool) {
  for control in ["Decision", "Copy a summary", "Checks"] {
    tab.click(control)
    expect tab.is_visible(css(".hanger .sample", text: "Sample")) == is_sample
  }

  expect (tab.copied() else "").starts_with("Sample. ") == is_sample
}

// Whether Drains is shown as not checked, passed and failed.
fn drains(tab: BrowserTab) -> (Bool, Bool, Bool) {
  (unchecked(tab).has("Drains"), tab.is_checked("Drains passed"), tab.is_checked("Drains failed"))
}

test "an essential check is not checked, passed or failed, and only its Passed box passes it" {
  tab = open_tab("/")
  expect drains(tab) == (true, false, false) and tab.count(css(".to-do", text: "Not checked")) == 6
  for (control, expected) in [
    ("Drains passed", (false, true, false)),
    ("Drains failed", (false, false, true)),
    ("Drains failed", (true, false, false)),
    ("Drains failed", (false, false, true)),
    ("Drains passed", (false, true, false)),
    ("Drains passed", (true, false, false)),
  ] {
    tab.click(control)
    tab.reload()
    expect drains(tab) == expected
  }
}

test "taking back a pass doesn't lift a failure that this tab hadn't heard of" {
  other = open_tab("/", browser: "other")
  other.click("Drains failed")
  tab = open_tab("/")
  tab.click("Drains passed")
  store_text(tab, stored_text(other), is_heard: false)
  tab.click("Drains passed")
  expect drains(tab) == (false, false, true)
}

test "confirming a repair passes its check, unless another tab has started over meanwhile" {
  tab = open_tab("/")
  clicking(tab, ["Drains failed", "Decision", "Mark done: Have the drain cleared"])

  is_overtaken = each(false, true)
  if is_overtaken { open_tab("/").click("Start over") }
  clicking(tab, ["It passes", "Checks"])
  expect drains(tab) == (is_overtaken, not is_overtaken, false)
}

test "every tile says in words which mark is a pass and which a failure, on a phone too" {
  set_time_limit(120s)
  tab = open_tab("/")
  tab.resize(each(360, 1280), 740)
  expect tab.texts(css(".tile .pass"))
    == List<Text>.filled(16, "Passed") + List<Text>.filled(6, "Here")
  expect tab.texts(css(".tile .fail"))
    == List<Text>.filled(16, "Failed") + List<Text>.filled(6, "Absent")
  expect not tab.overflows_horizontally(css("html"))

  tab.click("Oven failed")
  expect tab.texts(css(".tile.failed .mark")) == ["Failed"]
}
