# Reviews

## 2027-01-08, of 774afb8

I found one small bug. I found no way to break the spec's four rules, or the ticket's three.

### Bug: on a small phone, a tap on the blank ending presses a button that can't be seen

**Input.** On a touch screen of 375 by 667, in a new season:
1. Follow `/?act=gala&night=77&beat=16`.
2. Tie pegs 1 to 7 of Sun to 2, 6, 3, 1, 7, 5, 4, of Moon to 2, 5, 6, 7, 1, 3, 4, and of Star to 6, 5, 1, 7, 4, 3, 2.
3. Scroll to the top, and pull Star, Sun, Sun, Moon, Moon, Sun.
4. Tap the middle of “Raise the curtain”, and tap the same spot again 0.65 seconds later.

**The right answer** is the ending, with “Bravo!”, the laurel and “You beat your friend by 16 peeks.” The second tap was on an empty panel, so it should do nothing. Neither “Start over” nor “Next night” asks anything there, so they shouldn't work before they show.

**What it did.** The first tap scrolled the rising curtain off the screen and left a blank panel, which invites another tap. That one pressed “Start over”, which was still invisible, and gave “Night 77 · practice” with no pulls or threads. The ending was never shown. The roses, record and laurel were kept, but “Challenge a friend” and the comparison can only be had by playing the night again.

It's the same at 360 by 640 and 390 by 664, and with 0.45 to 0.8 seconds between the taps. With one peek and no score to beat, at 375 by 667, the tap pressed “Next night” instead. It didn't happen at 390 by 800, or with 0.3 seconds or less between the taps.

### For the owner to decide

None of these counts as a bug.
- **Should untangling the notes cost a night's roses?** After one peek, “Start over” spends the night, as rule 10 says and its question warns. But tangled notes are why it was asked for, and in a first playing the only free way to clear them is still a thread at a time.
- **Is a warning enough when the browser can't save?** With its storage full, the page says “Your changes couldn't be saved on this device.” and plays on. A reload then took away 3 roses and a laurel. After three peeks, a reload gave back all 20 coins, and the night went on to win a laurel with no peeks counted.
- **Should an open tab keep its season if the save is removed?** It does if the save is damaged. If it's removed, the tab drops to Rehearsal 1 and 0 roses.
- **Should a finished night always count as spent?** With the lists of roses and records emptied by hand, a won night's ending is accepted with 0 roses, and “Start over” gives a first playing of it.

The owner has already accepted two other gaps. A save that has lost its records does show a won laurel as missed. A tab with the page from before records (27e79e0, built with today's Stet) didn't drop them as README.md warns: once the new page had been opened, the old one said that it couldn't save.

### What I tried

All of it was on the built site, in Chromium.
- 1,265 random steps in two tabs, compared with a model written from the rules: pulls, peeks until the purse was empty, threads, wins, losses, links with scores, the playbill, starting over and reloads. The two never differed.
- Double clicks and taps on “Start over”, “Raise the curtain” and the answers to their questions, and what lies under a second press, in windows from 360 by 640 to 1920 by 1080. At 1920 by 1080 “Yes, start over” opens partly over “Start over”, but a double click doesn't press it.
- The game's keys in each dialog, Enter held down, fourteen odd links, and two tabs that move at the same instant, where one move is lost and the tabs still agree.
- A save that's cut short, twice over, and storage that's full or refused.
- Following the prompter through five nights, in all four acts. It led to the true ropes within par, and the notes always fitted 1366 by 768.
- A season with all 4,004 nights spent. Its totals were right, and the slowest of four presses took 0.12 seconds.

Two slips that I planted in a copy left all 138 claims proved: giving every win three roses, and swapping “Yes, start over” with “Keep mine”. So README.md shouldn't call either of those proved.

## 2027-01-08, of 01530d8

The code is as it was for the review above, so I looked where that didn't. I found one bug, and no way to break the spec's rules or the ticket's.

### Bug: after one wrong thread, the prompter goes round in a circle

**Input.** In a new season, in Rehearsal 1, where the prompter is speaking:
1. Tie Moon from 1 to 3. That's wrong, and it's the only guess. (It's true of Sun, so a newcomer could just have used the wrong card.)
2. Do as the prompter says. That's tying Moon from 3 to 1, peeking after Sun, after Star and after Star, Sun, and tying the four other threads that it names.
3. It now says “Your threads can't make the row in 3 pulls, so one is wrong. Cut any that was a guess.” Cut Moon's thread from 1 to 3.
4. Go on doing as it says.

**The right answer** is advice that leads on to the row, since the guess has been cut as asked, and 13 of the 16 coins are left. README.md says that the prompter “talks you through the first act”, and in the other acts its help costs a rose. At the least, it shouldn't tell the player to tie the very thread that it has just had them cut.

**What it did.** It said “Moon swaps two pairs, so your other threads give you one for free. Tie Moon's thread from 1 to 3.” Once that was tied, it gave the words of step 3 again. I went round three times, and nothing changed. Cutting Moon's thread from 3 to 1 as well does lead on to 3 roses, but the prompter dictated that one, and never casts doubt on it. “Start over” warns that it would cost the night's roses.

It's the usual result of a mistake. I tried each of the 126 wrong threads that could be tied first in Rehearsal 1, and cut it whenever the prompter asked for a guess to be cut.
- With 52, it had me tie that thread again, round and round.
- With 63, it asked for a guess to be cut when every thread left was one that it had given. Moon from 1 to 7 is a short example.
- With 11, it led to the row.

In the other three acts it got stuck in one of those two ways in 16 of 36 random tries, including 4 of 12 in the Gala.

### For the owner to decide

None of these counts as a bug.
- **Should the prompter check a guess before it says to raise the curtain?** In Rehearsal 3, tie Moon from 5 to 5, and then do as it says. All nine peeks are “noted”, and it says that the notes can make the row. With 7 coins left, Sun, Star, Moon gets “By your notes, this is the row. Raise the curtain!”, no question is asked, and the night is lost and spent. It does say “your notes”, and the proofs promise nothing of wrong ones. In the first 12 nights of the Rehearsal and the Matinee, 31 of the 3,024 wrong first threads end that way.
- **Should a swipe that begins on a peg change the notes?** At 390 by 800, it never scrolls the page. An upward swipe of 50 to 120 pixels from a lower peg counts as a drag, and so replaces up to two threads, with no way to undo it. Three such swipes turned seven true threads of Sun's in Gala 77 into five, three of them wrong.
- **Should “Play it” open under the finger that chose a night?** At 390 by 800, peek in Gala 77, open the playbill, and tap the right end of night 79's line twice, 0.4 seconds apart. The second tap answers the question, and night 77 is spent for no roses. Taps 0.25 seconds apart don't do it, and nor does a mouse's double click.

### What I tried

All of it was on the released site, in Chromium, apart from the count of 31, which came from a test of the rules that I didn't commit.
- The prompter after a wrong thread, as above. The last review followed it only with true ones.
- Dragging threads by mouse and pen: both ways, across cards, off the card, back to the start, and with Escape, which doesn't cancel a drag. Also an end that's held while another card is used, and swipes by finger.
- Double presses on the playbill's nights, the ropes and a peek in the list, and what lies under a second press of “Next night” and “On to the…”, in twelve windows.
- The keyboard: the acts' tabs past an ending, where the focus goes after “Peek”, “Cut” and “Next night”, Caps Lock, the number pad, Ctrl and Alt, and odd digits in “Go to night”. On a Russian layout the P key doesn't peek, and on a French one the digits need Shift.
- Back and Forward, after another tab has played and with a link's question open. The page came back up to date.
- “Watch the answer” pressed twice, cut short by a pull and by “Next night”; a refused clipboard, which shows the link instead; and a damaged mute setting, which leaves the season alone.
- Phones on their side, a width of 320, forced colors and reduced motion. In forced colors on white, Moon's threads are faint.
- The Gala's prompter with the processor slowed six times. A move took under 0.4 seconds.
