// The sentences that the page makes out of the game.
import ./rules/acts { Act }
import ./rules/masks { Mask }
import ./rules/playbill { Listing, Totals }
import ./rules/puzzle { Puzzle }
import ./rules/ropes { Rope, max_pulls }
import ./rules/roses { Feat }
import ./rules/show { Show }
import ./rules/shuffle { pegs }

pub fn pulls(ropes: [Rope]) -> Text {
  if ropes.is_empty() { "nothing" } else { ropes.map(rope => rope.label).join(", ") }
}

pub fn partial_row(masks: [Mask?]) -> Text {
  masks.map(mask => mask?.label else "unknown").join(", ")
}

// Says what has just happened, or why the player can't peek.
pub fn news(show: Show) -> Text {
  if show.expected_matches() == pegs.size {
    return "By your notes, this is the row. Raise the curtain!"
  }

  tear = show.tear() + 1
  match show.peek_refusal() {
    some(:show_is_over) => "The show is over."
    some(:already_seen(mask)) =>
      "You've already paid for these pulls. They bring {mask.label} to the tear."
    some(:no_coins) => "Your purse is empty. Set the row as best you can, and raise the curtain."
    some(:nothing_pulled) => if show.peeks.last() is some(peek) {
      "You saw {peek.mask.label}, carried from peg {peek.mask.home + 1} to peg {tear}. The masks are back in the opening row."
    } else {
      "Each rope shuffles the masks in its own secret way. Learn how through a tear at peg {tear}, then set the row without looking."
    }
    none if not show.can_pull() =>
      "{max_pulls} pulls is the most that you can make. Peek, or take some back."
    none => "You've pulled {pulls(show.cue)}. Which mask is on peg {tear} now?"
  }
}

pub fn recap(show: Show, puzzle: Puzzle) -> Text {
  if show.is_triumph() {
    return "You set the row with {pulls(show.cue)}, after {peeks(show.peeks.size)}."
  }

  row = puzzle.rigging.row_after(show.cue)
  placed = pegs.count(peg => row.masks[peg] == puzzle.request.masks[peg])
  "You had {placed} of {pegs.size} masks in place. The row needed {pulls(puzzle.solution)}."
}

pub fn practice(roses_earned: Int) -> Text {
  "Practice wins no roses. This night earned you {roses_earned.with_noun("rose", "roses")}."
}

pub fn feat(kind: Feat, act: Act) -> Text {
  match kind {
    :row => "Set the row"
    :thrift => "Use {act.par} peeks or fewer"
    :flair if act.is_tutorial() => "Finish in {act.pulls} pulls"
    :flair => "Finish in {act.pulls} pulls, unprompted"
  }
}

pub fn laurel(target: Int) -> Text { "Win three roses in {target} peeks or fewer" }

pub fn peeks(count: Int) -> Text { count.with_noun("peek", "peeks") }

// Compares the player's record with a friend's score.
pub fn rivalry(record: Int?, to_beat: Int) -> Text {
  mine = record else return "Your friend set the row in {peeks(to_beat)}."
  if mine < to_beat {
    "You beat your friend by {peeks(to_beat - mine)}."
  } else if mine > to_beat {
    "Your friend beat you by {peeks(mine - to_beat)}."
  } else {
    "You tied with your friend."
  }
}

pub fn listing(listed: Listing) -> Text {
  honors = listed.honors else return "Night {listed.night}, not played"
  var line = "Night {listed.night}, {honors.roses.with_noun("rose", "roses")}"
  if honors.record is some(record) { line += ", {peeks(record)}" }
  if honors.has_laurel { line += ", laurel" }
  line
}

pub fn totals(sums: Totals) -> Text {
  nights = sums.nights.with_noun("night", "nights")
  roses = sums.roses.with_noun("rose", "roses")
  "{nights} played, {roses}, {sums.laurels.with_noun("laurel", "laurels")}"
}
