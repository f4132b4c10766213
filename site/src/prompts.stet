// What the prompter says for each piece of advice.
import ./rules/acts { tag_on }
import ./rules/advice { Advice, Suggestion }
import ./rules/notes { Thread }
import ./rules/ropes { Cue }
import ./rules/show { Show }
import ./words

// The prompter leaves this many of the final pulls for the player to find.
const pulls_held_back = 2

const warning = "There's no more peeking, and the row rests on a guess."

pub fn whisper(advice: Advice, show: Show) -> Text {
  match advice {
    :cut(thread) => "Your peeks and the tags rule out one of your threads. Cut {name(thread)}."
    :tie_from_peek(index, thread) => "{lesson(show, index)} So tie {name(thread)}."
    :tie_from_tag(thread) => "{thread.rope.label} {tag_on(show.act, thread.rope).label}, so your other threads give you one for free. Tie {name(thread)}."
    :tie_the_rest(rope) => "There's only one way left to finish {rope.label}. Press “Tie the rest”."
    :suggest_peek(suggestion) => describe(suggestion)
    :start_guessing =>
      "There's no more peeking. Guess the missing threads, and see which guesses suit your peeks."
    :set_row(cue) => "{promise(cue)} {hint(cue)} Then raise the curtain."
    :dictate_row(cue) => "{promise(cue)} Begin with {words.pulls(cue)}, and stop there, since another way may rest on a guess. Then raise the curtain."
    :risk_row(some(cue)) => "{warning} {hint(cue)}"
    :risk_row(none) => "{warning} Look for guesses that suit your peeks and the tags, and make the row in {show.act.pulls} pulls."
    :baffled => "This isn't the night that I rehearsed, so I can't help."
  }
}

fn promise(cue: Cue) -> Text {
  "Your notes can make the row in {cue.size.with_noun("pull", "pulls")}."
}

fn hint(cue: Cue) -> Text {
  start = cue[..max(cue.size - pulls_held_back, 1)]
  "Begin with {words.pulls(start)}, and try ropes until all seven masks match."
}

fn name(thread: Thread) -> Text {
  "{thread.rope.label}'s thread from {thread.from + 1} to {thread.to + 1}"
}

fn lesson(show: Show, index: Int) -> Text {
  peek = show.peeks[index]
  journey = "In peek {index + 1}, {peek.mask.label} began on peg {peek.mask.home + 1} and ended on peg {show.tear() + 1}"
  if peek.pulls.size == 1 {
    "{journey}."
  } else {
    "{journey}, and your threads explain every step but one."
  }
}

fn describe(suggestion: Suggestion) -> Text {
  (rope, peg) = (suggestion.rope.label, suggestion.peg + 1)
  reason = if suggestion.route.is_empty() {
    "You'll see which mask it brings to the tear."
  } else {
    "{rope} brings some mask to peg {peg}, and the rest of the chain carries it on to the tear."
  }

  "Pull {words.pulls(suggestion.pulls())} and then peek. {reason}"
}
