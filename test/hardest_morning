#!/usr/bin/env -S python3 -B
# Times the slowest click on the slowest kind of morning that was found. Four machines' dishes
# compete for the backups, anyone can work anywhere, and each of nine repairs needs its own plan.
import time
from chromium import ESSENTIALS, open_page

# It takes under a tenth of a second. The rest allows for a slow or busy machine.
LIMIT_SECONDS = 0.5

FAILED = ["Fryer 1", "Flat-top", "Cold table", "Shake machine", "Frozen stock", "Daily delivery", "Dairy and prep"]

SAY_YES_TO_EVERYTHING = """(async () => {
  const pause = () => new Promise(resume => setTimeout(resume))
  await pause()
  for (let question; (question = document.querySelector(".current")); await pause()) {
    for (const box of question.querySelectorAll("[type=checkbox]:not(:checked)")) box.click()
    await pause()
    question.querySelector(".primary").click()
  }
})()"""


def seconds_to_decide(tab):
    tab.click("Follow-ups")
    began = time.monotonic()
    tab.click("Decision")
    assert tab.run('document.querySelectorAll(".job").length') == 9
    assert "$1,441 of" in tab.run("document.body.innerText")
    return time.monotonic() - began


with open_page() as tab:
    marks = [f"{name} passed" for name in ESSENTIALS] + [f"{name} failed" for name in FAILED]
    for control in marks + ["June absent", "Sam absent", "Follow-ups"]:
        tab.click(control)
    tab.run(SAY_YES_TO_EVERYTHING)

    seconds = min(seconds_to_decide(tab) for _ in range(5))
    print(f"The decision took {seconds * 1000:.0f} ms.")
    assert seconds < LIMIT_SECONDS
