// The player's notes on all three ropes, and what follows from them. Nothing here runs on the
// secret, which appears only in the proofs that true notes never mislead.
import ./masks { Mask, Row }
import ./ropes { Cue, Rigging, Rope }
import ./shuffle { Peg, pegs }
import ./sketch { Sketch }

pub data Notes { sketches: [Sketch; 3] = [Sketch(), Sketch(), Sketch()] }

pub data Thread { rope: Rope, from: Peg, to: Peg }

// After these pulls, this mask was seen at the tear.
pub data Peek { pulls: Cue, mask: Mask }

// How a peek stands with the notes. It reveals a thread if just that one is missing from the path
// that the mask took.
pub type Standing = agrees | conflicts | reveals(Thread) | unexplained

pub fn Notes.sketch(self, rope: Rope) -> Sketch { @sketches[Int(rope)] }

pub fn Notes.tie(edit self, thread: Thread) {
  @sketches[Int(thread.rope)].tie(thread.from, thread.to)
}

pub fn Notes.threads(self) -> List<Thread> {
  claim every thread: Thread { result.has(thread) == @has(thread) }

  Rope.all.flat_map(rope => pegs.filter_map(from => {
    to = try @sketch(rope).target(from)
    Thread { rope, from, to }
  }))
}

// The threads that both have.
pub fn Notes.shared_with(self, other: Notes) -> Notes {
  claim every rigging: Rigging {
    if are_true(other, rigging) { are_true(result, rigging) }
  }

  var shared = Notes {}
  for thread in @threads() {
    if other.sketch(thread.rope).target(thread.from) == thread.to { shared.tie(thread) }
  }

  shared
}

// The row that the notes say a pull makes of this one, if all of that rope's threads are tied.
pub fn Notes.pull(self, row: Row, rope: Rope) -> Row? {
  claim every rigging: Rigging {
    if are_true(self, rigging) and result is some(after) {
      after == row.after(rigging.shuffle(rope))
    }
  }

  row.after(try @sketch(rope).to_shuffle())
}

// Where the notes say that these pulls carry the mask on `peg`.
pub fn Notes.carry(self, peg: Peg, pulls: [Rope]) -> Peg? {
  last = pulls.last() else return peg
  @sketch(last).target(try @carry(peg, pulls[..pulls.size - 1]))
}

// Where the notes say that a mask was before these pulls carried it to `peg`.
pub fn Notes.origin(self, peg: Peg, pulls: [Rope]) -> Peg? {
  last = pulls.last() else return peg
  @origin(try @sketch(last).source(peg), pulls[..pulls.size - 1])
}

// The mask that the notes expect on a peg after these pulls.
pub fn Notes.forecast(self, peg: Peg, pulls: [Rope]) -> Mask? {
  Row.opening().masks[try @origin(peg, pulls)]
}

// Follows the mask forward from its own peg and backward from the tear, to see if the two meet.
pub fn Notes.judge(self, peek: Peek, tear: Peg) -> Standing {
  if @carry(peek.mask.home, peek.pulls) == tear { return :agrees }
  for at in 0..=peek.pulls.size {
    to = @origin(tear, peek.pulls[at..]) else continue
    if @carry(peek.mask.home, peek.pulls[..at]) is some(peg) and peg != to { return :conflicts }
    if at > 0 and @carry(peek.mask.home, peek.pulls[..at - 1]) is some(from) {
      return :reveals(Thread { rope: peek.pulls[at - 1], from, to })
    }
  }

  :unexplained
}

pub spec fn Notes.has(self, thread: Thread) -> Bool {
  @sketch(thread.rope).target(thread.from) == thread.to
}

pub spec fn Notes.differ_only_on(self, rope: Rope, earlier: Notes) -> Bool {
  every other: Rope { other == rope or @sketch(other) == earlier.sketch(other) }
}

pub spec fn Thread.is_true(self, rigging: Rigging) -> Bool {
  rigging.shuffle(@rope).target(@from) == @to
}

pub spec fn are_true(notes: Notes, rigging: Rigging) -> Bool {
  every rope: Rope { notes.sketch(rope).fits(rigging.shuffle(rope)) }
}

// If every thread is true, a mask that the notes expect on a peg is really there.
pub proof fn true_notes_forecast_truly(notes: Notes, rigging: Rigging, peg: Peg, pulls: [Rope]) {
  require are_true(notes, rigging)
  claim if notes.forecast(peg, pulls) is some(mask) { rigging.row_after(pulls).masks[peg] == mask }

  origin_is_true(notes, rigging, peg, pulls)
}

// If every thread is true, no honest peek is said to conflict, and a revealed thread is true too.
pub proof fn true_notes_judge_truly(notes: Notes, rigging: Rigging, peek: Peek, tear: Peg) {
  require are_true(notes, rigging)
  require rigging.row_after(peek.pulls).masks[tear] == peek.mask
  claim notes.judge(peek, tear) != :conflicts
  claim if notes.judge(peek, tear) is :reveals(thread) {
    rigging.shuffle(thread.rope).target(thread.from) == thread.to
  }

  // The paths from both ends follow the mask's real path, so they can't disagree.
  (home, pulls) = (peek.mask.home, peek.pulls)
  prove every at in 0..=pulls.size {
    if notes.carry(home, pulls[..at]) is some(peg) { peg == rigging.carry(home, pulls[..at]) }
  }

  prove every at in 0..=pulls.size {
    if notes.origin(tear, pulls[at..]) is some(peg) { peg == rigging.carry(home, pulls[..at]) }
  } by {
    origin_retraces(notes, rigging, home, pulls, at)
  }
}

// Notes that always said "unknown" would never mislead either. But once every thread is tied, each
// peg has a forecast.
pub proof fn full_notes_always_forecast(notes: Notes, peg: Peg, pulls: [Rope]) {
  require every rope: Rope {
    every to: Peg { notes.sketch(rope).source(to) is not none }
  }

  claim notes.forecast(peg, pulls) is not none

  if pulls.last() is some(last) and notes.sketch(last).source(peg) is some(before) {
    full_notes_always_forecast(notes, before, pulls[..pulls.size - 1])
  }
}

proof fn origin_is_true(notes: Notes, rigging: Rigging, peg: Peg, pulls: [Rope]) {
  require are_true(notes, rigging)
  claim if notes.origin(peg, pulls) is some(start) { rigging.carry(start, pulls) == peg }

  if pulls.last() is some(last) and notes.sketch(last).source(peg) is some(before) {
    origin_is_true(notes, rigging, before, pulls[..pulls.size - 1])
  }
}

// Going back from where a mask ends up passes through the pegs that it visited.
proof fn origin_retraces(notes: Notes, rigging: Rigging, home: Peg, pulls: [Rope], at: Size) {
  require are_true(notes, rigging) and at <= pulls.size
  claim if notes.origin(rigging.carry(home, pulls), pulls[at..]) is some(peg) {
    peg == rigging.carry(home, pulls[..at])
  }

  if at < pulls.size {
    origin_retraces(notes, rigging, home, pulls[..pulls.size - 1], at)
  }
}
