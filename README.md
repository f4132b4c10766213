# Masks Behind the Curtain

Seven masks hang behind a curtain, and three ropes each shuffle them in a fixed, secret way. You can see one peg, through a tear, and each look costs a coin. Work out the ropes, then set the row that the audience asks for without looking.

    stet run --watch    # serves the page, and needs Node 22.15 or later
    stet release        # writes the site to site/dist

It's written in Stet, as HTML and SVG. Stet's pages are experimental, and this one has been tried only in Chromium.

## How to play

1. **Pull** up to eight ropes (keys 1, 2 and 3), and **peek** (P). The masks then go back to the opening row.
2. **Tie a thread** in your notes for what you learned, by pressing its two ends, or by dragging with a mouse.
3. **Chain pulls** to see distant pegs. If Sun brings peg 5 to the tear, then Moon, Sun shows what Moon put on peg 5.
4. Pulls are free, so try them against your notes until all seven masks match. Then **raise the curtain**, which ends the night, right or wrong.

**Start over** puts the night back as it was dealt. After a peek or the ending, that makes it practice.

There are four acts of 1,001 nights each. Later acts have more tangled ropes, and a request that's more pulls away. A prompter talks you through the first act, and will help in the others at the price of a rose. The browser saves your place in each act, the **playbill** lists what you've played and lets you choose a night, and a finished night can be shared by a link, with your record as the score to beat. A link asks before it replaces an unfinished night, which is one in which a rope has been pulled or a thread is tied. In a tab that has fallen behind another, the first move, “Next night” or “Start over” only brings it up to date.

## The rules, and how they're kept

1. **Only a night's first playing wins roses.** A night is *spent* once its curtain has gone up, won or lost, or with no roses once it's given up or started over after a paid peek. Each act's nights are its own. A link's question warns when a yes would spend a night, and is asked again if another tab has made that so meanwhile.
   - A spent night that's dealt again is *practice*, and the top of the page says so until it's replaced. It plays as usual, but the prompter names no price, no roses are thrown, and it ends by saying what the night first earned.
   - An old save keeps its roses, and each night that it finished is spent. If one is on stage, it's practice unless its curtain is already up.
2. **No rose is lost unless the page says that the save couldn't be read.** It then begins a new season, and the message stays until it's dismissed. Nothing is salvaged, and the next save moves the text to `season.unread` in the browser's storage. A tab that already has a season open keeps that one, and says so when it next saves.
3. **A link moves your place in an act.** From night 40, a link to night 3 leads on to 4, if that isn't spent.
4. **A save's ropes aren't compared with the night's deal,** so someone who edits their save can play other ropes than their friends do.
5. **A first playing that's won sets the night's *record*,** which is its number of peeks. Nothing else sets one. Three roses with at most 8 peeks in the Matinee or the Premiere, or 15 in the Gala, also win a *laurel*. The Rehearsal has none.
   - Once a night is spent, nothing changes its roses, its record or its laurel.
   - “How to play” gives tonight's target, and the ending shows the laurel, won or missed. A lost night misses it. Neither is shown in practice. The top of the page counts the laurels of all the acts, once there's one.
   - A night that an old save has already spent has no record or laurel. If it's still on stage, neither its ending nor “How to play” mentions one.
6. **“Next night” skips spent nights,** going round from 1001 to 1. If the whole act is spent, it leads to the very next night, as practice.
7. **The playbill never loses or spends a night without a yes, and gives away nothing about any night's ropes.** It lists the act on stage, 50 nights to a page, with each spent night's roses, record and laurel, and the act's totals. There a night counts as played once it's spent.
   - Choosing a night closes it, and does just what that night's link does. Browsing changes nothing, and the game's keys rest while it's open.
   - “Go to night” takes the digits of a number from 1 to 1001, with any spaces round them.
8. **A friend's score never changes your purse, roses, records or laurels.** “Challenge a friend” adds the night's record to its link, as in `/?act=gala&night=77&beat=16`. That score to beat stays with the night until it's replaced, and the ending compares it with your record, in practice too.
   - A link to the act's current night changes its score if it carries one, and nothing else in the night.
   - “Keep mine” drops the link's score. The night that's kept keeps its own.
   - A score is ignored unless it's the digits of a number from 0 to the act's purse.
9. **There's room to work.** At 1366 by 768, the ropes, “Peek”, “Start over” and all the notes' pegs fit on one screen. In a narrow window, “Your peeks” lists every peek with no scrolling of its own, and the latest stays in sight for as long as the notes do, until the curtain is up.
10. **“Start over” puts the night on stage back as it was dealt,** with the same ropes, tear, request and score to beat, and changes no other night. It's beside “Your notes”, and on the ending.
    - **It gives no second first playing.** After a paid peek it spends the night, which comes back as practice, and its question says so. From the ending it's practice too, and the night keeps what it won. Before any peek it costs nothing, and a rose that waking the prompter would have cost can be won again, as after leaving by a link.
    - **An unfinished night is never started over without a yes.** A yes does nothing if another tab has changed the night since the question was asked. The ending asks nothing.
    - It's disabled until a rope has been pulled or a thread is tied. Waking or hushing the prompter doesn't begin a night.
11. **The prompter relies on no guess.** A *guess* is any thread that it can't work out from your peeks and the tags, even a true one. It works out a thread when that's the one step missing from a peek's path, or when a tag and the threads found so far leave no other.
    - Whatever you've tied, if your purse is full and you then do as it says, you win within par.
    - It never has you tie a thread or press “Tie the rest” on the strength of a guess. It has you cut a thread only by name, and only once your peeks and the tags rule it out.
    - While you have coins, it asks for a peek until the row needs no guess. If guesses are left in your notes then, it names every pull, since a search might find a false row among them. With an empty purse, it says so if the row rests on a guess.
    - “By your notes” and “Tie the rest” go by all your threads, guesses too.
12. **Raising the curtain doesn't scroll the stage away.** A second and a half later, when the curtain is up, the page scrolls as far as it must to show the verdict, unless you've scrolled it yourself. The ending's buttons take no tap or click until then, even with reduced motion.
13. **A second tap on the same spot within a second answers no question.** The same spot is within 48 pixels, across and down, and the second runs from the latest tap, even one that was ignored. A mouse's click counts as a tap. For the page's first second, a question ignores a finger anywhere, since a link may have been there. The keyboard answers at once.
14. **A finger ties a thread by tapping its two ends.** Its swipe scrolls the page and changes no thread. A mouse still drags, and so does a pen, unless the browser scrolls with it.

### Proved

Of one night:

- **Each rope always performs the same rearrangement,** whatever was pulled before it.
- **Every mask is always on exactly one peg.**
- **Any peg's mask can be brought to the tear,** in eight pulls or fewer. This is checked on every deal and of every save, and a puzzle can't be built without passing.
- **The requested row is always reachable,** in eight pulls or fewer. It's never the opening row, which is checked in the same way.
- No move changes the ropes, the tear or the request, or takes back a peek. Once the curtain is up, no move changes the night at all. A *move* is making or taking back pulls, peeking, working on the notes, or waking or hushing the prompter.
- A peek gives the mask that's really at the tear, and costs one coin. It's refused just when the night is over, the purse is empty, nothing has been pulled or those pulls have been paid for already, and then nothing changes.
- A night is won just when the curtain is raised on the requested row. A win is worth one to three roses, and a loss none. How many of the three it gets is only tested.
- If every thread in your notes is true, any mask that they forecast is really there, no peek is marked as a clash, and any thread that's read from a peek is true. With every thread tied, every peg has a forecast.
- No move removes a thread, except cutting it or tying another to one of its ends. Working on the notes leaves the pulls alone, and no pull, peek or thread wakes the prompter.
- **Whatever you've tied, the prompter never has you tie a false thread or cut a true one,** by name or by “Tie the rest”. Any row that it gives without a warning is the requested one, and it gives a warning only when the purse is empty. This holds of any ropes that do what their tags say. That the dealer's ropes do, and that the prompter never gives up, are only tested.
- Until the curtain rises, the prompter goes only by what you can see, and never by the secret ropes. So do a refusal to peek, the count of matching masks and the offer to “Tie the rest”.

Of the *season*, which is your place in each act and all that you've won:

- Each act has a night of its own, and nothing that's done in one act changes another's. Choosing an act changes no night.
- Only “Next night”, once the curtain is up, or a link puts another night in its place, and that one is freshly dealt. A link loses nothing of an unfinished night unless you give up that very night.
- **Starting over gives the same puzzle,** with the opening row, a full purse, no pulls, peeks or threads, and the prompter as at the start. It keeps the score to beat, **changes no other night,** and does nothing in a night that hasn't been begun.
- A night is spent when its curtain is first raised, for the roses that it's worth. It's spent for none if it's given up or started over after a peek. Nothing else spends one.
- A playing is practice just if its night is spent by the time that it begins, whether by a deal or by starting over.
- **Starting over, or leaving by a link and coming back, never gives you a coin back and still lets you play the night for roses.**
- A night gets a record just when its first playing is won, and that's its number of peeks. It has a laurel just if it won three roses with a record of at most 8, or 15 in the Gala, and isn't in the Rehearsal.
- **Once a night is spent, no move, link or starting over changes its roses, its record or its laurel.**
- “Next night” deals the next night that isn't spent, going round from 1001 to 1. If they're all spent, it deals the very next.
- **A friend's score changes no purse, rose, record or laurel.**
- Only a link sets a score to beat, and only one from 0 to the purse. The score goes just when its night is replaced. A link that you turn down sets none, and a link to the current night changes nothing else in it.
- The playbill's list has all 1,001 nights in order, each with what it won. **It depends only on what you've won, and not on the ropes.**
- If another tab has changed the night, or dealt it again as practice, then a move, raising the curtain, starting over or “Next night” in a tab that hasn't caught up changes nothing. In a tab that's up to date, it's carried out.

Of every control, key and link on the page, including any that's added later:

- It can change the season only through `game.save`, `game.open` and `game.start_over`.
- It gives up an unfinished night, or starts one over, only after a yes in a dialog. That includes choosing a night in the playbill.

### Where the proofs stop

- **The rules are proved, but that the page follows them is only tested.** That means that each control asks for the right move in the night that's drawn, and that those three functions and the mute button do nothing else to the season. controls.tests compares the page's season with the rules' after each control, link and answer, so add any new control to it.
- **The proof asks for a yes, and doesn't read the question or its buttons.** It's only tested that “Keep mine” is the no, that the question names the night that you'd lose and warns if that would be spent, and that a link asks again if another tab has changed either.
- **The proofs don't cover the browser's storage.**
  - If it's full or refused, the page says that it couldn't save, and plays on. A reload then goes back to the last save, so roses won since are lost, and coins paid since come back.
  - If two tabs save within a few milliseconds, one change can be lost.
  - A tab that's still running the page from before records were kept may drop them when it saves, along with laurels and scores, and say nothing. It keeps the roses.
- No proof says what the page draws, or that the dealer or the prompter ever finishes.
- The claims about controls rely on Stet's model of a page, which is experimental.
- The proof that a night keeps its ropes secret, `show_keeps_the_secret`, lists what a `Show` can be asked today, so add any new method to it.

### Checked by the compiler

A show's puzzle is private, and `Show.revealed` gives it out only once the curtain is up. The limits in package.stet stop a view or the prompter from going round that by dealing the night again, peeking at or ending a copy of the show, reading the browser's storage or calling one of `json`'s encoders. They guard against slips, and don't name every other library that could encode a show.

### Checked as the page runs

A save is set aside, and a new season begun, if it breaks a rule about the ropes, the masks, the request or the purse, or has a false peek, a show in another act's place, a record for a night that wasn't won, a record or a score outside the purse, or no list of roses. Damage that leaves a possible save, such as a 3 that becomes a 2 or the loss of the list of records, can't be noticed, and a save that's been removed looks like a first visit. A save's ropes aren't compared with the night's deal, or with their tags, so edited ropes can mislead the prompter or make it give up. They can also be read in the browser's storage, so their secret is only as safe as the player is honest.

### Only tested

- Of all 4,004 nights: each is dealt, and has the same puzzle as when links were first shared. Its request takes just as many pulls as its act says, and its ropes do what the words on their tags say. A few nights are tried in the page too.
- Doing as the prompter says wins a night within par. slow/every_night.sh checks all 4,004, in about four minutes, and the ordinary tests check 44. They also follow it from random threads in random nights, and from every first thread in the first night.
- The prompter's words, and the controls that it points at.
- The search behind “Tie the rest” agrees with trying all 5,040 shuffles, and the season with a plain model.
- How many roses a win gets. There's one for setting the row, one for peeking no more than the act's *par*, and one for using the fewest pulls, without waking the prompter after the first act.
- “Work backward”, the totals of roses and laurels, the playbill's pages and totals, reading a night's number, reading and copying links, comparing a record with a score, and saving, including that a save from the first version can still be read, and that the page says when one can't.
- What the page draws and says, including that practice is labeled, when a laurel is offered or shown, that the keys rest in the playbill, when “Start over” is disabled, that it drops a half-tied thread, what fits on a laptop's screen and a phone's, what's in view and takes a tap as the curtain rises, that a question ignores a second tap, that a swipe changes no thread, that no mask shows through the curtain unless it's paid for, that Tab reaches every tooltip, and that the prompter's box doesn't hide the focus. The sounds are played in a test, but nothing checks how they sound.

## The code

| In site/src | |
|-|-|
| rules/ | The game, the dealer and the prompter's reasoning, with no vars or views |
| game.stet | The page's state, and everything that changes it |
| views/ | The stage and the panels, each with its own styles |
| words.stet, prompts.stet | The sentences that are made from the game |
| invitations.stet, keyboard.stet, orchestra.stet | Links and the playbill's choices, keys, and sounds |

To check a change, run `stet prove --thorough` and `stet test --thorough --scripts`. Run slow/every_night.sh too if it touches the dealer, the acts or the prompter. If a fingerprint in rules/deal.tests no longer matches, old links would lead to other puzzles, so mend the dealer and not the test.

The page uses Stet's look, icons, dialog, tabs, toasts, tooltips, shortcuts and pagination. It leaves out two parts that might seem to fit. extra/data_table isn't used for the peeks, since they're a short list of buttons with nothing to sort or filter, or for the playbill's nights, which are buttons too, always in order and set in columns like a cast list. extra/sortable isn't used for the pulls, since they're a record of what was pulled, which can be taken back but not reordered.
