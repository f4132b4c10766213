# Reviews

## 2027-01-08, of 774afb8

I found one small bug. I found no way to break the spec's four rules, or the ticket's three.

### Bug: on a small phone, a tap on the blank ending presses a button that can't be seen

**Input.** On a touch screen of 375 by 667, in a new season:
1. Follow `/?act=gala&night=77&beat=16`.
2. Tie pegs 1 to 7 of Sun to 2, 6, 3, 1, 7, 5, 4, of Moon to 2, 5, 6, 7, 1, 3, 4, and of Star to 6, 5, 1, 7, 4, 3, 2.
3. Scroll to the top, and pull Star, Sun, Sun, Moon, Moon, Sun.
4. Tap the middle of “Raise the curtain”, and tap the same spot again 0.65 seconds later.

**The right answer** is the ending, with “Bravo!”, the laurel and “You beat your friend by 16 peeks.” The second tap was on an empty panel, so it should do nothing. Neither “Start over” nor “Next night” asks anything there, so they shouldn't work before they show.

**What it did.** The first tap scrolled the rising curtain off the screen and left a blank panel, which invites another tap. That one pressed “Start over”, which was still invisible, and gave “Night 77 · practice” with no pulls or threads. The ending was never shown. The roses, record and laurel were kept, but “Challenge a friend” and the comparison can only be had by playing the night again.

It's the same at 360 by 640 and 390 by 664, and with 0.45 to 0.8 seconds between the taps. With one peek and no score to beat, at 375 by 667, the tap pressed “Next night” instead. It didn't happen at 390 by 800, or with 0.3 seconds or less between the taps.

### For the owner to decide

None of these counts as a bug.
- **Should untangling the notes cost a night's roses?** After one peek, “Start over” spends the night, as rule 10 says and its question warns. But tangled notes are why it was asked for, and in a first playing the only free way to clear them is still a thread at a time.
- **Is a warning enough when the browser can't save?** With its storage full, the page says “Your changes couldn't be saved on this device.” and plays on. A reload then took away 3 roses and a laurel. After three peeks, a reload gave back all 20 coins, and the night went on to win a laurel with no peeks counted.
- **Should an open tab keep its season if the save is removed?** It does if the save is damaged. If it's removed, the tab drops to Rehearsal 1 and 0 roses.
- **Should a finished night always count as spent?** With the lists of roses and records emptied by hand, a won night's ending is accepted with 0 roses, and “Start over” gives a first playing of it.

The owner has already accepted two other gaps. A save that has lost its records does show a won laurel as missed. A tab with the page from before records (27e79e0, built with today's Stet) didn't drop them as README.md warns: once the new page had been opened, the old one said that it couldn't save.

### What I tried

All of it was on the built site, in Chromium.
- 1,265 random steps in two tabs, compared with a model written from the rules: pulls, peeks until the purse was empty, threads, wins, losses, links with scores, the playbill, starting over and reloads. The two never differed.
- Double clicks and taps on “Start over”, “Raise the curtain” and the answers to their questions, and what lies under a second press, in windows from 360 by 640 to 1920 by 1080. At 1920 by 1080 “Yes, start over” opens partly over “Start over”, but a double click doesn't press it.
- The game's keys in each dialog, Enter held down, fourteen odd links, and two tabs that move at the same instant, where one move is lost and the tabs still agree.
- A save that's cut short, twice over, and storage that's full or refused.
- Following the prompter through five nights, in all four acts. It led to the true ropes within par, and the notes always fitted 1366 by 768.
- A season with all 4,004 nights spent. Its totals were right, and the slowest of four presses took 0.12 seconds.

Two slips that I planted in a copy left all 138 claims proved: giving every win three roses, and swapping “Yes, start over” with “Keep mine”. So README.md shouldn't call either of those proved.
