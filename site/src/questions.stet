// The three yes-or-no questions that the page can ask. Each returns true for a yes.
import widgets/dialog
import ./rules/acts { Act }
import ./rules/deal { Night }
import ./rules/shuffle { peg_count }

pub fn confirm_raising(expected_matches: Int) -> Bool {
  await dialog.confirm(
    "Raise the curtain?",
    detail: "By your notes, {expected_matches} of {peg_count} masks are in place. Right or wrong, this ends the night.",
    accept: "Raise it anyway",
    decline: "Not yet",
  )
}

pub fn confirm_starting_over(night: Night, would_spend: Bool) -> Bool {
  var detail = "You'd lose this night's pulls, peeks and threads."
  if would_spend {
    detail += " You've paid for a peek, so it would become practice, and win no roses."
  }

  await dialog.confirm(
    "Start night {night} over?",
    detail: detail,
    accept: "Yes, start over",
    decline: "Keep mine",
  )
}

pub fn confirm_playing(act: Act, night: Night, unfinished: Night, would_spend: Bool) -> Bool {
  var detail = "You'd lose your unfinished night {unfinished}."
  if would_spend { detail += " It won't win roses if you come back to it." }
  await dialog.confirm(
    "Play night {night} of the {act.title}?",
    detail: detail,
    accept: "Play it",
    decline: "Keep mine",
  )
}
