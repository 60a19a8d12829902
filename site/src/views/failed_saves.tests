// What the page does when the browser won't save its report.
import test_tabs { BrowserTab, css, open_tab, wait }
import ./helpers { clicking, essentials, passing_all_but }

with test_tabs

const not_saved = "This report isn't saved."

fn failures(tab: BrowserTab) -> List<Text> { tab.texts(css(".tile.failed b")) }

test "every step says that the report isn't saved, until it is" {
  tab = passing_all_but([])
  tab.set_storage_full(true)
  tab.click("Oven failed")
  while tab.is_visible("Dismiss") { tab.click("Dismiss") }
  tab.click("Drains failed")
  for step in ["Follow-ups", "Decision", "Rules", "Checks"] {
    tab.click(step)
    expect tab.is_visible(not_saved)
  }

  tab.set_storage_full(false)
  tab.click("Fryer 2 failed")
  expect not tab.is_visible(not_saved)
  tab.reload()
  expect failures(tab) == ["Drains", "Fryer 2", "Oven"]
}

test "a tab that can never save still works through a morning" {
  tab = open_tab("/")
  tab.set_storage_full(true)
  for name in essentials { tab.click("{name} passed") }
  clicking(tab, ["Flat-top failed", "Next: Follow-ups", "Yes, it works", "Decision"])
  wait(1m)
  expect tab.texts(css(".sign")) == ["Open with the full menu"]
  expect tab.texts(css(".huddle li")).any(job => job.starts_with("Set up the panini press"))
}
