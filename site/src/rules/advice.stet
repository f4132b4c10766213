// The prompter's next piece of advice. It knows only what the player knows, and relies on no
// *guess*, which is any thread that it can't work out from the peeks and the tags.
import ./deduce { sources }
import ./findings { Clues, Findings }
import ./masks { Row }
import ./notes { Notes, Thread, are_true }
import ./ropes { Cue, Rigging, Rope, max_pulls }
import ./search { reached, shortest_cues }
import ./show { Show }
import ./shuffle { Peg }

pub type Advice =
  | cut(Thread)
  | tie_from_peek(index: Int, thread: Thread)
  | tie_from_tag(Thread)
  | tie_the_rest(Rope)
  | suggest_peek(Suggestion)
  // The purse is empty, and the notes have no guess yet, though the row needs one.
  | start_guessing
  | set_row(Cue)
  // The row is certain, but a player who searched for it might find a false one among the guesses.
  | dictate_row(Cue)
  // The purse is empty, and the notes have guesses. This has the pulls, if those seem to work.
  | risk_row(Cue?)
  // Only a save that's been edited has ropes that defy their tags, or a row that's too far away.
  | baffled

// To see what `rope` brings to `peg`, pull it and then `route`, which leads on to the tear.
pub data Suggestion { rope: Rope, peg: Peg, route: List<Rope> }

pub fn Suggestion.pulls(self) -> List<Rope> { [@rope] + @route }

// The one control that the prompter points at.
pub type Step = pull(Rope) | take_back | peek | tie(Thread) | cut(Thread) | tie_the_rest(Rope)

pub fn Advice.next_step(self, cue: Cue) -> Step? {
  match self {
    :cut(thread) => :cut(thread)
    :tie_from_peek(_, thread) | :tie_from_tag(thread) => :tie(thread)
    :tie_the_rest(rope) => :tie_the_rest(rope)
    :suggest_peek(suggestion) => {
      wanted = suggestion.pulls()
      if cue.size > wanted.size or wanted[..cue.size] != cue { return :take_back }
      if wanted.get(cue.size) is some(rope) { :pull(rope) } else { :peek }
    }
    else => none
  }
}

// Whether it does no harm to follow this advice, if these are the real ropes.
spec fn Advice.is_sound(self, show: Show, rigging: Rigging) -> Bool {
  match self {
    :cut(thread) => show.notes.has(thread) and not thread.is_true(rigging)
    :tie_from_peek(_, thread) | :tie_from_tag(thread) => thread.is_true(rigging)
    :tie_the_rest(rope) => show.forced_finish(rope) == rigging.shuffle(rope)
    // The player searches the notes for this row, so all of them have to be true.
    :set_row(cue) => rigging.row_after(cue) == show.request() and are_true(show.notes, rigging)
    :dictate_row(cue) => rigging.row_after(cue) == show.request()
    :suggest_peek(_) => show.coins > 0
    :start_guessing | :risk_row(_) => show.coins == 0
    :baffled => true
  }
}

// The first stage that has something to say gives the advice. They go by three sets of threads:
// - `show.notes` has those that the player has tied, guesses too.
// - `found.deduced` has those that follow from the peeks and the tags, tied or not.
// - `confirmed` has those that are in both. Any other thread in the notes is a guess.
pub fn advise(show: Show) -> Advice {
  // Whatever has been tied, the advice is right of any ropes that the player can't rule out.
  claim every rigging: Rigging {
    if clues_in(show).suit(rigging) { result.is_sound(show, rigging) }
  }

  clues = clues_in(show)
  found = clues.work_out()
  if clues.clash_with(found.deduced) or found.possible.any(it => it.is_empty()) { return :baffled }
  confirmed = show.notes.shared_with(found.deduced)
  advise_cutting(show, clues, found)
    else advise_tying(show, clues, found, confirmed)
    else advise_setting_row(show, confirmed)
    else advise_finding_out(show, clues, found, confirmed)
}

fn clues_in(show: Show) -> Clues {
  Clues { act: show.act, tear: show.tear(), peeks: show.peeks }
}

fn advise_cutting(show: Show, clues: Clues, found: Findings) -> Advice? {
  :cut(try show.notes.threads().first_where(it => clues.rule_out(it, found)))
}

// The player is led to the deduced threads a step at a time, from those that they have tied.
fn advise_tying(show: Show, clues: Clues, found: Findings, confirmed: Notes) -> Advice? {
  if confirmed == found.deduced { return none }
  (index, thread) = clues.first_revealed(confirmed) else return advise_from_tags(show, confirmed)
  :tie_from_peek(index, thread)
}

fn advise_from_tags(show: Show, confirmed: Notes) -> Advice? {
  claim every rigging: Rigging {
    if clues_in(show).suit(rigging) and are_true(confirmed, rigging) and result is some(advice) {
      advice.is_sound(show, rigging)
    }
  }

  for rope in Rope.all {
    // “Tie the rest” goes by all of a rope's threads, so none may be a guess.
    if confirmed.sketch(rope) == show.notes.sketch(rope) and show.forced_finish(rope) is not none {
      return :tie_the_rest(rope)
    }

    if clues_in(show).first_forced(confirmed, rope) is some(thread) { return :tie_from_tag(thread) }
  }

  none
}

fn advise_setting_row(show: Show, confirmed: Notes) -> Advice? {
  cue = try plan(show, confirmed)
  has_guess = confirmed != show.notes
  if has_guess { :dictate_row(cue) } else { :set_row(cue) }
}

// The confirmed threads can't make the row, so it takes a peek, or with an empty purse a guess.
fn advise_finding_out(show: Show, clues: Clues, found: Findings, confirmed: Notes) -> Advice {
  suggestion = best_suggestion(show.tear(), found) else return :baffled
  if show.coins > 0 { return :suggest_peek(suggestion) }
  has_guess = confirmed != show.notes
  if not has_guess { return :start_guessing }
  :risk_row(if clues.allow(show.notes) { plan(show, show.notes) } else { none })
}

// The best suggestion has the most possible answers, and then the fewest pulls.
fn best_suggestion(tear: Peg, found: Findings) -> Suggestion? {
  var best: Suggestion? = none, most_answers = 1
  ways_back =
    shortest_cues<Peg>(tear, max_pulls - 1, (peg, rope) => found.deduced.sketch(rope).source(peg))
  for peg, way_back in ways_back {
    for rope in Rope.all {
      answers = sources(found.possible[Int(rope)], peg).size
      if answers > most_answers {
        most_answers = answers
        best = Suggestion { rope, peg, route: way_back.reversed() }
      }
    }
  }

  best
}

// The pulls that set the requested row, if these notes are true.
fn plan(show: Show, notes: Notes) -> Cue? {
  claim if result is some(cue) {
    every rigging: Rigging {
      if are_true(notes, rigging) { rigging.row_after(cue) == show.request() }
    }
  }

  cues = shortest_cues(Row.opening(), show.act.pulls, (row, rope) => notes.pull(row, rope))
  cue = try cues.get(show.request())
  prove every rigging: Rigging {
    if are_true(notes, rigging) { rigging.row_after(cue) == show.request() }
  } by {
    true_notes_reach_truly(notes, rigging, cue)
  }

  cue
}

proof fn true_notes_reach_truly(notes: Notes, rigging: Rigging, pulls: [Rope]) {
  require are_true(notes, rigging)
  claim if reached(Row.opening(), pulls, (row, rope) => notes.pull(row, rope)) is some(end) {
    end == rigging.row_after(pulls)
  }

  if pulls.last() is some(last) {
    true_notes_reach_truly(notes, rigging, pulls[..pulls.size - 1])
    prove rigging.row_after(pulls)
      == rigging.row_after(pulls[..pulls.size - 1]).after(rigging.shuffle(last))
  }
}

pub proof fn prompter_keeps_the_secret(a: Show, b: Show) {
  require a.looks_like(b)
  claim identical(advise(a), advise(b))
}
