#!/usr/bin/env -S python3 -B
# Times the slowest clicks on the slowest kind of morning that was found. Four machines' dishes
# compete for the backups, anyone can work anywhere, and each of nine repairs needs its own plan.
# Then it does the same with a forecast of when the doors can open, and with everything failed.
import time
from chromium import ESSENTIALS, open_page

# Each takes under a fifth of a second. The rest allows for a slow or busy machine.
LIMIT_SECONDS = 0.5

FAILED = ["Fryer 1", "Flat-top", "Cold table", "Shake machine", "Frozen stock", "Daily delivery", "Dairy and prep"]

SAY_YES_TO_EVERYTHING = """(async () => {
  const pause = () => new Promise(resume => setTimeout(resume))
  await pause()
  for (let question; (question = document.querySelector(".current")); await pause()) {
    for (const box of question.querySelectorAll("[type=checkbox]:not(:checked)")) box.click()
    await pause()
    question.querySelector(".primary").click()
  }
})()"""


def seconds_to_click(tab, label):
    began = time.monotonic()
    tab.click(label)
    tab.run("document.body.innerText")
    return time.monotonic() - began


def time_clicks(tab, morning, jobs):
    rounds = []
    for _ in range(5):
        # The page keeps what it has worked out, so each round changes the report and changes it back.
        for control in ["Checks", "Oven failed", "Decision", "Checks"]:
            tab.click(control)
        controls = ["Oven failed", "Decision", "Under way", "Not started", "Copy a summary"]
        rounds.append({control: seconds_to_click(tab, control) for control in controls})
        assert tab.run('document.querySelectorAll(".job").length') == jobs
        assert tab.run('document.querySelectorAll(".timeline li").length') > 1

    for control in controls:
        seconds = min(each[control] for each in rounds)
        print(f"{morning}: {control} took {seconds * 1000:.0f} ms.")
        assert seconds < LIMIT_SECONDS


def mark(tab, marks):
    for control in ["Checks"] + marks + ["Follow-ups"]:
        tab.click(control)
    tab.run(SAY_YES_TO_EVERYTHING)


with open_page() as tab:
    marks = [f"{name} passed" for name in ESSENTIALS] + [f"{name} failed" for name in FAILED]
    mark(tab, marks + ["June absent", "Sam absent"])
    time_clicks(tab, "Open", jobs=9)
    assert "$1,441 of" in tab.run("document.body.innerText")

    mark(tab, ["Hot water failed"])
    time_clicks(tab, "Waiting", jobs=10)
    assert "The doors can open at 11:05" in tab.run("document.body.innerText")

    rest = [f"{name} failed" for name in ESSENTIALS[1:] + ["Fryer 2", "Oven", "Soda fountain"]]
    mark(tab, rest + [f"{name} absent" for name in ["Marco", "Dana", "Priya", "Theo"]])
    time_clicks(tab, "Everything failed", jobs=22)
    assert "The doors can open at 2:20" in tab.run("document.body.innerText")
