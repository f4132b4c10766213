# Masks Behind the Curtain

This is a game of deduction for lovers of twisty puzzles. Seven masks hang on pegs behind a curtain, and three ropes, called Sun, Moon and Star, each shuffle them in a fixed, secret way. You can see one peg through a tear, and each look costs a coin. You work out what the ropes do, and then set the row that the audience asks for without looking.

## Running it

    stet run --watch    # serves the page at http://127.0.0.1:8080, and needs Node 22.15 or later
    stet release        # writes the site to site/dist

The game is a web page, written in Stet as HTML and SVG. Stet's pages are experimental, and this one has been tried only in Chromium.

## Your first night

Each puzzle is called a *night*. You pull some ropes (keys 1, 2 and 3) and press “Peek” (P), after which the masks go back to the opening row. You note what you learned by tying a *thread* on that rope's card, from the mask's old peg in the top row to its new peg below.

A first visit opens on night 1 of the Rehearsal, where the tear is at peg 3 and each rope's *tag* says that it swaps two pairs. The prompter offers a way of its own through this night, so press “Hush” to follow this one.

1. Pull Sun and peek. You see Rage, which began on peg 1, so tie Sun from 1 to 3.
2. Pull Moon and peek. You see Love, so tie Moon from 7 to 3.
3. Moon brings peg 7 to the tear, so you can now see what other ropes put there. Pull Sun, Moon and peek. You see Mischief, so tie Sun from 2 to 7. That was Sun's second swap, so press “Tie the rest”.
4. Pull Star, Moon and peek. You see Slumber, so tie Star from 6 to 7.
5. In the same way, Sun, Moon brings peg 2 to the tear. Pull Moon, Sun, Moon and peek. You see Grief, so tie Moon from 5 to 2, and press “Tie the rest”.
6. Pull Star, Sun, Moon and peek. You see Fright, so tie Star from 4 to 2, and press “Tie the rest”.
7. Pulls are free, so you can try them against your notes until all seven masks match. Pull Moon, Sun, Star, and press “Raise the curtain”. The *ending* says “Bravo!”, and you win three roses.

## The rules

### Playing a night

Each rope always performs the same rearrangement, and every mask is always on exactly one peg. You can make up to eight pulls at a time, which is always enough to bring any peg's mask to the tear, and to set the requested row. That row is never the opening row.

A peek is refused, at no cost, if the night is over, the purse is empty, nothing has been pulled or you've paid for those pulls already. A thread stays until you cut it, or tie another to one of its ends. “By your notes” and “Tie the rest” go by all your threads, right or wrong. Raising the curtain ends the night, and wins it if the row is the requested one.

There are four acts of 1,001 nights each, and later acts have more tangled ropes. Each act's nights are its own. Your place in each act and all that you've won make up your *season*.

| Act | Pulls to the row | Coins | Par, in peeks | Most peeks for a laurel |
|-|-|-|-|-|
| Rehearsal | 3 | 16 | 11 | It has no laurel. |
| Matinee | 4 | 16 | 13 | 8 |
| Premiere | 5 | 16 | 12 | 8 |
| Gala | 6 | 20 | 18 | 15 |

### Roses, records and laurels

A win gets one rose for setting the row, one for peeking no more than par, and one for using the fewest pulls. After the first act, waking the prompter costs that last rose. A win also sets the night's *record*, which is its number of peeks, and three roses with a low enough record win a *laurel*.

“How to play” gives tonight's target for a laurel, and the ending shows whether it was won or missed. A lost night misses it. The top of the page counts the laurels of all the acts, once there's one.

### Spent nights and practice

**Only a night's first playing wins anything.** A night is *spent* when its curtain first goes up, won or lost. It's also spent, for no roses, if you pay for a peek and then start it over, or give it up for another night of its act. Before any peek those cost nothing, and a rose that waking the prompter would have cost can be won again. Nothing else spends a night, and once it's spent, nothing changes its roses, its record or its laurel.

A spent night that's dealt again or started over is *practice*, and the top of the page says so until it's replaced. In practice the prompter names no price, the night's laurel isn't offered or shown, and no roses are thrown. Its ending says what the night first earned.

### Changing nights

A night is *unfinished* once a rope has been pulled or a thread is tied, until its curtain is up. Waking or hushing the prompter doesn't begin one. **A link, the playbill and “Start over” each ask before they lose an unfinished night,** and warn you if a yes would spend it.

- **“Next night”** leads from the ending to the next night that isn't spent, going round from 1001 to 1. If the whole act is spent, it leads to the very next night, as practice.
- **“Start over”** puts the night on stage back as it was dealt, with the same puzzle and score to beat, a full purse and the prompter as at the start. It changes no other night. It's beside “Your notes”, where it's disabled until the night is begun, and on the ending, where it asks nothing.
- **A link** gives everyone the same puzzle, and moves your place in its act. From night 40, a link to night 3 leads on to 4, if that isn't spent.
- **The playbill** lists the act on stage, 50 nights to a page, with each spent night's roses, record and laurel, and the act's totals. It counts a night as played once it's spent, and gives away nothing about any ropes. Choosing a night closes it, and does just what that night's link does. Browsing changes nothing, and the game's keys rest while it's open. “Go to night” takes the digits of a number from 1 to 1001, with any spaces round them.

### Challenging a friend

On the ending, “Challenge a friend” copies the night's link, or shows it if the browser refuses. The link carries your record, if you have one, as in `/?act=gala&night=77&beat=16`. That *score to beat* stays with the night until it's replaced, and the ending compares it with your own record, in practice too. It never changes your purse, roses, records or laurels.

A score is ignored unless it's the digits of a number from 0 to the act's purse. A link to the act's current night changes its score if it carries one, and nothing else in the night. If you answer a link with “Keep mine”, its score is dropped and your night keeps its own.

### The prompter

The prompter talks you through the first act, and helps in the others if you wake it. Whatever you've tied, if your purse is full and you then do as it says, you win within par.

**It relies on no guess.** A *guess* is any thread that it can't work out from your peeks and the tags, even a true one. It works out a thread when that's the one step missing from a peek's path, or when a tag and the threads found so far leave no other.

- It never has you tie a thread or press “Tie the rest” on the strength of a guess. It has you cut a thread only by name, and only once your peeks and the tags rule it out.
- While you have coins, it asks for a peek until the row needs no guess. If guesses are left in your notes then, it names every pull, since a search might find a false row among them.
- With an empty purse, it says so if the row rests on a guess.

### The screen and touch

- You tie a thread by pressing its two ends. A mouse can also drag, and so can a pen, unless the browser scrolls with it. A finger's swipe scrolls the page and changes no thread.
- At 1366 by 768, the ropes, “Peek”, “Start over” and all the notes' pegs fit on one screen. In a narrow window, “Your peeks” lists every peek with no scrolling of its own, and until the curtain is up, the latest stays in sight for as long as the notes do.
- Raising the curtain doesn't scroll the stage away. A second and a half later, when the curtain is up, the page scrolls as far as it must to show the verdict, unless you've scrolled it yourself. The ending's buttons take no tap or click until then, even with reduced motion, and they wait again after a reload.
- A question ignores a second tap or click on the same spot within a second. The same spot is within 48 pixels, across and down, and the second runs from the latest tap, even one that was ignored. For the page's first second, a question ignores a finger anywhere, since a link may have been there. The keyboard answers at once.

### Saves and tabs

The browser saves your season, and its tabs share it. In a tab that has fallen behind another, the first move, “Next night” or “Start over” only brings it up to date. If another tab changes the night while a question is open, a yes to starting over does nothing. A link asks again if a yes would now lose a different night, or spend one that it didn't warn of.

**No rose is lost unless the page says that the save couldn't be read.** It then begins a new season, and the message stays until it's dismissed. Nothing is salvaged, and the next save moves the text to `season.unread` in the browser's storage. A tab that already has a season open keeps that one, and says so when it next saves.

A save can't be read if it breaks a rule about the ropes, the masks, the request or the purse. Nor can it if it has a false peek, a show in another act's place, a record for a night that wasn't won, a record or a score outside the purse, or no list of roses.

A save from an older version keeps its roses, and each night that it finished is spent. If such a night is on stage, it's practice unless its curtain is already up. A night that was spent before records were kept has no record or laurel, and neither its ending nor “How to play” mentions one.

## What's proved, and what's only tested

### Proved

A *move* is making or taking back pulls, peeking, working on the notes, or waking or hushing the prompter.

- **The puzzle is fair.** The ropes never vary, and every mask is on exactly one peg. The promises about the tear and the requested row are checked on every deal and of every save, and a puzzle can't be built without passing.
- **Moves do no harm.** None changes the puzzle, takes back a peek or alters a night that's over, and only cutting or tying removes a thread. Working on the notes leaves the pulls alone, and no pull, peek or thread wakes the prompter.
- **Peeks and wins are honest.** A peek shows the real mask for one coin, and is refused just when the rules say. Only the requested row wins, and it always does, for one to three roses.
- **True notes never mislead.** Their forecasts are right, no peek clashes with them, and any thread that's read from a peek is true. Full notes forecast every peg.
- **The prompter never has you tie a false thread or cut a true one,** if the ropes do what their tags say. Any row that it gives without a warning is right, and it warns only when the purse is empty.
- **Hints give nothing away.** Until the curtain rises, the prompter, a refusal to peek, the count of matching masks and “Tie the rest” go only by what you can see. The playbill's list has every night in order with what it won, whatever the ropes do.
- **Nights are spent, become practice, and get records and laurels just as the rules say.** What a spent night won never changes, and you can't get a coin back and still play that night for roses.
- **Nights change only as the rules say.** That covers which night “Next night” deals, what starting over restores, and what a link does to a night and its score to beat. A score changes nothing else, choosing an act changes no night, and nothing that's done in one act changes another's.
- **A tab that has missed another's change to a night can't alter it** by a move, raising the curtain, starting over or “Next night”. In a tab that's up to date, those are carried out.

Every control, key and link, including any that's added later, can change the season only through `game.carry_out`, `game.open` and `game.start_over`. It gives up an unfinished night, or starts one over, only after a yes in a dialog.

The compiler also checks that a show's puzzle is private, so that only `Show.revealed` gives it out, once the curtain is up. The limits in package.stet stop a view or the prompter from dealing the night again, playing a copy of the show, reading the browser's storage or calling `json`'s encoders.

### Where the proofs stop

- **That the page follows the rules is only tested.** That means that each control asks for the right move in the night that's drawn, and that those three functions and the mute button do nothing else to the season. controls.tests compares the page's season with the rules' after each control, link and answer, so add any new control to it.
- **The proof asks for a yes, and doesn't read the question or its buttons.** It's only tested that “Keep mine” is the no, that the question names the night that you'd lose and warns if that would be spent, and that a link asks again if another tab has changed either.
- **The proofs don't cover the browser's storage.**
  - If it's full or refused, the page says that it couldn't save, and plays on. A reload then goes back to the last save, so roses won since are lost, and coins paid since come back.
  - If two tabs save within a few milliseconds, one change can be lost.
  - A tab that's still running the page from before records were kept may drop them when it saves, along with laurels and scores, and say nothing. It keeps the roses.
  - Damage that leaves a possible save, such as a 3 that becomes a 2 or the loss of the list of records, can't be noticed. A save that's been removed looks like a first visit.
  - A save's ropes aren't compared with the night's deal or with their tags. So someone who edits their save can play other ropes than their friends do, which can mislead the prompter or make it give up. The ropes can also be read there, so their secret is only as safe as the player is honest.
- No proof says what the page draws, or that the dealer or the prompter ever finishes.
- The claims about controls rely on Stet's model of a page, which is experimental.
- The proof that a night keeps its ropes secret, `show_keeps_the_secret`, lists what a `Show` can be asked today, so add any new method to it.
- The limits in package.stet guard against slips, and don't name every other library that could encode a show.

### Only tested

- Each of the 4,004 nights can be dealt, and has the same puzzle as when links were first shared. Its request takes just as many pulls as its act says, and its ropes do what their tags say. A few nights are tried in the page too, including the first night above.
- The prompter never gives up on a night as it's dealt, and doing as it says wins within par. slow/every_night.sh checks all 4,004 nights, and the ordinary tests check 44, as well as random threads in random nights and every first thread in the first night.
- The search behind “Tie the rest” agrees with trying all 5,040 shuffles, and the season agrees with a plain model.
- Tests alone check how many of the three roses a win gets, the totals of roses and laurels, “Work backward”, the playbill's pages and totals, reading a night's number, reading and copying links, and comparing a record with a score. The same goes for saving, opening older saves and warning of one that can't be read.
- All that the page draws and says is only tested, including the prompter's words and “The screen and touch”. Tests also check that no mask shows through the curtain unless it's paid for, that starting over drops a half-tied thread, that Tab reaches every tooltip, and that the prompter's box doesn't hide the focus. The sounds are played in a test, but nothing checks how they sound.

## Working on the code

| In site/src | What's there |
|-|-|
| rules/ | The game, the dealer and the prompter's reasoning, with no vars or views. A night that's being played is a `Show`. |
| game.stet | What the page shows of the season, and what each control does to it |
| saving.stet, effects.stet, questions.stet | The save, the stage's passing effects, and the yes-or-no questions |
| views/ | The stage and the panels, each with its own styles |
| words.stet, prompts.stet | The sentences that are made from the game |
| invitations.stet, keyboard.stet, orchestra.stet | Links and the playbill's choices, keys, and sounds |
| playing.tests, saves.tests, touching.tests, rules/steps.tests | The steps that tests share |

To check a change, run `stet prove --thorough` and `stet test --thorough --scripts`. Run slow/every_night.sh too, which takes about four minutes, if it touches the dealer, the acts or the prompter. If a fingerprint in rules/deal.tests no longer matches, old links would lead to other puzzles, so mend the dealer and not the test.

The page uses Stet's look, icons, dialog, tabs, toasts, tooltips, shortcuts and pagination. It leaves out two parts that might seem to fit. extra/data_table isn't used for the peeks or the playbill's nights, since both are lists of buttons in a fixed order, with nothing to sort or filter. extra/sortable isn't used for the pulls, which can be taken back but not reordered.
