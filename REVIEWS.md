# Reviews

## 8 January 2027, at 1e87d0d

**I found no bug.** All of this was tried on the built page, in Chromium.

- **The proved rules.** On 400 random mornings, a third of them carried over, the page agreed with a
  model that I wrote apart from it: on Open or Wait, the takings, what each repair restores, the
  timeline, the time of opening and the repairs that it needs.
- **Same as last time.** Day after day, after a month, on a double click, with Undo after Start over
  and after another tab's mark, from a frozen tab, with storage full, and with the browser killed
  just afterward. No failure was lost, and no report that wasn't old was replaced.
- **The rest.** Odd capacities, minutes and opening times from the keyboard, an overdue repair, Back
  to a page that another tab had changed, waking after twelve hours, a report cut short, five other
  browser languages, a phone's width and the print styles. I tried no other browser and no real phone.

### For the owner to decide

README.md allows each of these, but they could hurt a user. The worst is first.

1. **A stock answer never expires.** On 8 January, fail Daily delivery ("short or spoiled") and
   answer that all of it is good. On 7 February, press "Same as last time" and pass the essential
   checks. The sign says Open with the full menu, with no follow-up to answer, so chicken and beef
   are served on a month-old answer. The only warning is the general line about carrying over. The
   ticket asks for answers to be carried. Should those about perishable stock be asked again?
2. **An answer that the lead can't see is carried too.** On 8 January, fail the soda fountain, answer
   Yes to bottled tea, and lift the failure. Carry the report over on 7 February: the Follow-ups
   don't show that answer, so the lead can't check it. Then fail the fountain. The page says "0 to
   answer", and tells the crew to sell five meals with bottled tea. Should an answer that no
   follow-up is asking for be dropped?
3. **A failure that couldn't be saved turns back to Open.** Pass all six checks, make the browser's
   storage refuse writes, and fail Pest check. The sign says Wait, and a notice says that it couldn't
   be saved. Reload: the sign says Open with the full menu, with no notice.
4. **Last night's passes open the doors next morning.** Press "Same as last time" at 10:30 pm, on a
   report that opens at 11:00, and pass the six checks. At 9:30 am the sign says Open with nothing
   checked that day, and the countdown says "Past opening time", since 11:00 meant the day before. At
   10:30 am, half an hour before opening, it turns to Wait.

The README's other limits held as it says. Storage that was cleared, damage that left a well-formed
report, and a carried report in the release before each gave Wait, with the failure gone. Two tabs
lost a mark only when I kept one too busy to hear the other, and not when they were idle and clicked
7 ms apart.
