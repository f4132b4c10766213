// The prompter's next piece of advice. It knows only what the player knows.
import ./acts { tag_on }
import ./deduce { candidates }
import ./masks { Row }
import ./notes { Thread }
import ./ropes { Cue, Rigging, Rope, max_pulls }
import ./search { shortest_cues }
import ./show { Show }
import ./shuffle { Peg, Shuffle, pegs }

pub type Advice =
  | recheck_peek(index: Int)
  | recheck_tag(Rope)
  | recheck_everything
  | tie_from_peek(index: Int, thread: Thread)
  | tie_from_tag(Thread)
  | tie_the_rest(Rope)
  | ask(Question)
  | guess
  | set_row(Cue)

// To see what `rope` brings to `peg`, pull it and then `route`, which leads on to the tear.
pub data Question { rope: Rope, peg: Peg, route: List<Rope> }

pub fn Question.pulls(self) -> List<Rope> { [@rope] + @route }

// The one control that the prompter points at.
pub type Step = pull(Rope) | take_back | peek | tie(Thread) | tie_the_rest(Rope)

pub fn Advice.next_step(self, cue: Cue) -> Step? {
  match self {
    :tie_from_peek(_, thread) | :tie_from_tag(thread) => :tie(thread)
    :tie_the_rest(rope) => :tie_the_rest(rope)
    :ask(question) => {
      wanted = question.pulls()
      if cue.size > wanted.size or wanted[..cue.size] != cue { return :take_back }
      if wanted.get(cue.size) is some(rope) { :pull(rope) } else { :peek }
    }
    else => none
  }
}

pub fn advise(show: Show) -> Advice {
  verdicts = show.peeks.map(peek => show.notes.judge(peek, show.tear()))
  if verdicts.find(:conflicts) is some(index) { return :recheck_peek(index) }

  possible = Rope.all.map(rope => candidates(show.notes.sketch(rope), tag_on(show.act, rope)))
  for rope in Rope.all {
    if possible[Int(rope)].is_empty() { return :recheck_tag(rope) }
  }

  for index, verdict in verdicts {
    if verdict is :reveals(thread) { return :tie_from_peek(index, thread) }
  }

  if advise_from_tags(show, possible) is some(advice) { return advice }
  if plan(show) is some(cue) { return :set_row(cue) }
  question = best_question(show, possible) else return :recheck_everything
  if show.coins == 0 { :guess } else { :ask(question) }
}

fn advise_from_tags(show: Show, possible: [List<Shuffle>]) -> Advice? {
  for rope in Rope.all {
    if show.forced_finish(rope) is not none { return :tie_the_rest(rope) }
    for to in pegs {
      if show.notes.sketch(rope).source(to) is none and sources(possible[Int(rope)], to) is [from] {
        return :tie_from_tag(Thread { rope, from, to })
      }
    }
  }

  none
}

// The best question has the most possible answers, and then the fewest pulls.
fn best_question(show: Show, possible: [List<Shuffle>]) -> Question? {
  var best: Question? = none, most_answers = 1
  ways_back = shortest_cues<Peg>(
    show.tear(),
    max_pulls - 1,
    (peg, rope) => show.notes.sketch(rope).source(peg),
  )
  for peg, way_back in ways_back {
    for rope in Rope.all {
      answers = sources(possible[Int(rope)], peg).size
      if answers > most_answers {
        most_answers = answers
        best = Question { rope, peg, route: way_back.reversed() }
      }
    }
  }

  best
}

// The pegs that any of these shuffles brings to `to`.
fn sources(shuffles: [Shuffle], to: Peg) -> List<Peg> {
  pegs.filter(from => shuffles.any(shuffle => shuffle.target(from) == to))
}

// The pulls that set the requested row, if the notes are true.
fn plan(show: Show) -> Cue? {
  shuffles = show.notes.sketches.map(sketch => sketch.to_shuffle())
  cues =
    shortest_cues(Row.opening(), show.act.pulls, (row, rope) => row.after(try shuffles[Int(rope)]))
  cues.get(show.request())
}

pub proof fn prompter_keeps_the_secret(a: Show, b: Show) {
  require a.looks_like(b)
  claim identical(advise(a), advise(b))
}

// These ropes do what the tags say, and would have shown every peek.
spec fn could_be(rigging: Rigging, show: Show) -> Bool {
  suits_tags = every rope: Rope { tag_on(show.act, rope).describes(rigging.shuffle(rope)) }
  suits_tags and every peek in show.peeks {
    rigging.row_after(peek.pulls).masks[show.tear()] == peek.mask
  }
}

// Whatever has been tied, the advice is right of any ropes that the player can't rule out.
pub proof fn prompter_never_misleads(show: Show, rigging: Rigging) {
  require could_be(rigging, show)
  claim match advise(show) {
    :recheck_peek(_) | :recheck_tag(_) | :recheck_everything => false
    :tie_from_peek(_, thread) | :tie_from_tag(thread) =>
      rigging.shuffle(thread.rope).target(thread.from) == thread.to
    :tie_the_rest(rope) => show.forced_finish(rope) == rigging.shuffle(rope)
    :set_row(cue) => rigging.row_after(cue) == show.request()
    :ask(_) => show.coins > 0
    :guess => show.coins == 0
  }
}
