#!/usr/bin/env -S python3 -B
# Fills Chromium's storage to its last character, with two tabs open. Unlike a page test's, storage
# that's really full still takes a text that's no longer than the one that it replaces.
import contextlib, json, time
from chromium import ESSENTIALS, open_page

PASSES = [f"{name} passed" for name in ESSENTIALS]
UNFINISHED = "Wait the checks aren't finished"
LOST = "Wait the checks need redoing"
UNSAFE = "Wait an essential check failed"

FILL = """{
  let text = localStorage.getItem("filler") ?? ""
  for (let size = 1 << 23; size > 0; size >>= 1) {
    try { localStorage.setItem("filler", text + "x".repeat(size)); text += "x".repeat(size) } catch {}
  }
}"""

READ = """JSON.stringify([
  document.querySelector(".sign")?.textContent,
  [...document.querySelectorAll(".tile.failed b")].map(name => name.textContent),
  document.querySelector(".unsaved") == null,
])"""


def click(session, labels):
    browser.session = session
    for label in labels:
        browser.click(label)


def expect(session, sign, failures, is_saved=True):
    browser.session = session
    for _ in range(400):
        shown = json.loads(browser.run(READ) or "null")
        if shown == [sign, failures, is_saved]:
            return
        time.sleep(0.05)
    raise AssertionError(f"the page shows {shown}, and not {[sign, failures, is_saved]}")


def reload(session):
    browser.session = session
    browser.run('document.querySelector(".sign").remove()')
    browser.call("Page.reload")


def make_room():
    browser.run('localStorage.removeItem("filler")')


# Two tabs on a report in which these were pressed before the storage filled.
@contextlib.contextmanager
def two_tabs(saved):
    global browser
    with open_page() as browser:
        first = browser.session
        click(first, saved + ["Fryer 2 failed"])
        second = browser.open(browser.run("location.href"))
        click(second, ["Fryer 2 failed"])
        expect(first, "Open with the full menu" if saved == PASSES else UNFINISHED, [])
        browser.run(FILL)
        yield first, second


# The passes make way for the failure, which reaches the other tab and outlasts a reload.
with two_tabs(PASSES) as (first, second):
    click(first, ["Oven failed"])
    expect(first, "Open with a shorter menu", ["Oven"], is_saved=False)
    expect(second, UNFINISHED, ["Oven"])
    reload(first)
    expect(first, UNFINISHED, ["Oven"])

# Once there's room, the passes are saved again.
with two_tabs(PASSES) as (first, second):
    click(first, ["Oven failed"])
    make_room()
    click(first, ["Sam absent"])
    for tab in [first, second]:
        expect(tab, "Open with a shorter menu", ["Oven", "Sam"])

# If the other tab saves first, the two are joined.
with two_tabs(PASSES) as (first, second):
    click(first, ["Oven failed"])
    expect(second, UNFINISHED, ["Oven"])
    click(second, ["Pest check failed"])
    for tab in [first, second]:
        expect(tab, UNSAFE, ["Pest check", "Oven"])

# With no passes to make way, the report is lost to all but the tab that has it.
with two_tabs([]) as (first, second):
    click(first, PASSES + ["Oven failed"])
    expect(first, "Open with a shorter menu", ["Oven"], is_saved=False)
    expect(second, LOST, [])
    reload(second)
    expect(second, LOST, [])

    # That tab hears of a failure even if there's no room to say which.
    browser.run(FILL)
    click(second, ["Pest check failed"])
    expect(second, UNSAFE, ["Pest check"], is_saved=False)
    expect(first, LOST, ["Oven"], is_saved=False)
    make_room()
    click(second, ["Open 5 minutes later"])
    for tab in [first, second]:
        expect(tab, UNSAFE, ["Pest check", "Oven"])
