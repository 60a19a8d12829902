# Reviews

## 8 January 2027, at 1e87d0d

**I found no bug.** All of this was tried on the built page, in Chromium.

- **The proved rules.** On 400 random mornings, a third of them carried over, the page agreed with a
  model that I wrote apart from it: on Open or Wait, the takings, what each repair restores, the
  timeline, the time of opening and the repairs that it needs.
- **Same as last time.** Day after day, after a month, on a double click, with Undo after Start over
  and after another tab's mark, from a frozen tab, with storage full, and with the browser killed
  just afterward. No failure was lost, and no report that wasn't old was replaced.
- **The rest.** Odd capacities, minutes and opening times from the keyboard, an overdue repair, Back
  to a page that another tab had changed, waking after twelve hours, a report cut short, five other
  browser languages, a phone's width and the print styles. I tried no other browser and no real phone.

### For the owner to decide

README.md allows each of these, but they could hurt a user. The worst is first.

1. **A stock answer never expires.** On 8 January, fail Daily delivery ("short or spoiled") and
   answer that all of it is good. On 7 February, press "Same as last time" and pass the essential
   checks. The sign says Open with the full menu, with no follow-up to answer, so chicken and beef
   are served on a month-old answer. The only warning is the general line about carrying over. The
   ticket asks for answers to be carried. Should those about perishable stock be asked again?
2. **An answer that the lead can't see is carried too.** On 8 January, fail the soda fountain, answer
   Yes to bottled tea, and lift the failure. Carry the report over on 7 February: the Follow-ups
   don't show that answer, so the lead can't check it. Then fail the fountain. The page says "0 to
   answer", and tells the crew to sell five meals with bottled tea. Should an answer that no
   follow-up is asking for be dropped?
3. **A failure that couldn't be saved turns back to Open.** Pass all six checks, make the browser's
   storage refuse writes, and fail Pest check. The sign says Wait, and a notice says that it couldn't
   be saved. Reload: the sign says Open with the full menu, with no notice.
4. **Last night's passes open the doors next morning.** Press "Same as last time" at 10:30 pm, on a
   report that opens at 11:00, and pass the six checks. At 9:30 am the sign says Open with nothing
   checked that day, and the countdown says "Past opening time", since 11:00 meant the day before. At
   10:30 am, half an hour before opening, it turns to Wait.

The README's other limits held as it says. Storage that was cleared, damage that left a well-formed
report, and a carried report in the release before each gave Wait, with the failure gone. Two tabs
lost a mark only when I kept one too busy to hear the other, and not when they were idle and clicked
7 ms apart.

## 8 January 2027, a second review, at a2be5b7

**I found one bug.** It's rare, since it needs a save that fails and a second tab. All of this was
tried on the built page, in Chromium.

### Bug: after one failed save, a tab can say Open while an essential check is failed

**Input.**

1. In tab A, pass all six essential checks.
2. Fill the site's storage. I did that from the console, by growing a `localStorage` key of my own
   until one more character was refused.
3. In A, fail Oven. The page says that it couldn't save. Dismiss that, and remove the key, so that
   there's room again.
4. Open tab B, fail Pest check, and close B. That failure is saved.
5. Go back to A.

**The right answer** is Wait. SPEC.md says that a failed essential check always keeps the restaurant
closed, and if no save has failed, A does turn to Wait at once. README.md's limits cover
saves that are milliseconds apart, and a reload after a failed save. Neither happens here.

**What it did.** A minute later, A still said "Open with a shorter menu", with no notice, and gave the
crew its jobs. Its summary said Open too, and had no word of pests. A reload turns it to Wait. It's
the same if storage stays full and B's change happens to fit. From then on A is cut off both ways:

- **It saves nothing, though there's room, and doesn't say so again.** In step 4, press "Open 5
  minutes later" instead. Then fail Drains in A, and reload. The sign says Open with the full menu,
  and both failures are gone. With no second tab, the next mark saves everything, as it should.
- **It offers "Same as last time" after today's report is begun,** against the ticket's case 6. Leave
  A, with a mark that it couldn't save, until the report is old. In B, start today's checks and fail
  Drains. A still has the button, and pressing it shows a new report in which Drains isn't failed.
  The saved report isn't replaced.

### For the owner to decide

1. **The notice of a failed save doesn't come back.** With one tab and storage still full, dismiss it
   and fail Drains. That isn't saved either, and nothing says so. This makes the third item of the
   review above likelier.
2. **Two copies of the page on one site share one report.** Serve it from two folders, as for two
   restaurants, and fail Pest check in one: the other says Wait too. README.md doesn't mention it.
3. **A slip onto Start over can be undone for only ten seconds.** It doesn't ask first, and nor does
   "Start today's checks", beside "Same as last time". After that, the failures and answers are gone.

### What else I tried, and found right

- **The interview.** On 210 random mornings I answered the follow-ups through their forms. The menu,
  the repairs and the forecast were the same as with every possible answer known. On the 151 that
  opened, the crew's jobs agreed with the menu, the kitchen's picture and the summary.
- **Upgrades.** Reports saved by builds of four earlier releases kept their failures and answers, on
  the same day and when carried over.
- **Clocks.** Carrying over across changes of the clocks, on a leap day, in six time zones, and a
  zone that changes while the page is open. An opening at 2:30 am, on the night that has no such time,
  is taken as the day before's, as README.md's rule has it.
- **Hands.** Double clicks and emulated double taps on 15 buttons that vanish or move, at three
  widths. A morning by keyboard alone, with Enter held down.
- **The rest.** Storage that's blocked outright, plain HTTP, ten browser languages, some with other
  calendars, forced colors, printing in dark mode with toasts showing, and sorting the Rules tables.
  I tried no other browser and no real phone.
