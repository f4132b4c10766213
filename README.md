# Masks Behind the Curtain

Seven masks hang behind a curtain, and three ropes each shuffle them in a fixed, secret way. You can see one peg, through a tear, and each look costs a coin. Work out the ropes, then set the row that the audience asks for without looking.

    stet run --watch    # serves the page, and needs Node 22.15 or later
    stet release        # writes the site to site/dist

It's written in Stet, as HTML and SVG. Stet's pages are experimental, and this one has been tried only in Chromium.

## How to play

1. **Pull** up to eight ropes (keys 1, 2 and 3), and **peek** (P). The masks then go back to the opening row.
2. **Tie a thread** in your notes for what you learned, by pressing its two ends or by dragging.
3. **Chain pulls** to see distant pegs. If Sun brings peg 5 to the tear, then Moon, Sun shows what Moon put on peg 5.
4. Pulls are free, so try them against your notes until all seven masks match. Then **raise the curtain**, which ends the night, right or wrong.

There are four acts of 1,001 nights each. Later acts have more tangled ropes, and a request that's more pulls away. A prompter talks you through the first act, and will help in the others at the price of a rose. The browser saves your place in each act, and a finished night can be shared by a link.

## The rules, and how they're kept

These are proved, in site/src/rules:

- **Each rope always performs the same rearrangement,** whatever was pulled before it. No move that a player can make in a night changes its ropes, its tear or its request.
- **Every mask is always on exactly one peg.**
- **Any peg's mask can be brought to the tear,** in eight pulls or fewer. The dealer checks this of each set of ropes that it proposes, and a puzzle can't be built, or read from a save, without passing.
- **The requested row is always reachable,** in eight pulls or fewer.
- A peek gives the mask that's really at the tear and costs one coin. A refused peek changes nothing, and the purse never goes below zero.
- A night is won just when the curtain has been raised on the requested row.
- If every thread in your notes is true, any mask that they forecast is really there, no peek is marked as a clash, and any thread that's read from a peek is true.

These are only tested:

- The dealer finds a puzzle for every night, and doing as the prompter says wins it within par. slow/every_night.sh checks all 4,004 puzzles, in about four minutes, and the ordinary tests check 44.
- A request takes just as many pulls as the page says, and the ropes' tags are true.
- When a peek is refused, “Tie the rest”, “Work backward”, the roses, saving and links.
- What the page draws and says, including that no mask shows through the curtain unless it's paid for. The sounds are played in a test, but nothing checks how they sound.

The ropes are in the browser's storage, so their secret is only as safe as the player is honest.

## The code

| In site/src | |
|-|-|
| rules/ | The game, the dealer and the prompter's reasoning, with no vars or views |
| game.stet | The page's state, and everything that changes it |
| views/ | The stage and the panels, each with its own styles |
| words.stet, prompts.stet | The sentences that are made from the game |
| invitations.stet, keyboard.stet, orchestra.stet | Links, keys and sounds |

To check a change, run `stet prove --thorough` and `stet test --thorough --scripts`. Run slow/every_night.sh too if it touches the dealer, the acts or the prompter. A change to the dealer also changes the puzzle that an old link leads to.

The page uses Stet's look, icons, dialog, tabs, toasts, tooltips and shortcuts. It leaves out two parts that might seem to fit. extra/data_table isn't used for the peeks, since they're a short list of buttons with nothing to sort or filter. extra/sortable isn't used for the pulls, since they're a record of what was pulled, which can be taken back but not reordered.
