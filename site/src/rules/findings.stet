// What the prompter works out from the peeks and the tags alone. It's never shown the player's
// threads, so no guess can lead it astray.
import ./acts { Act, tag_on }
import ./deduce { candidates, sources }
import ./notes { Notes, Peek, Thread, are_true, true_notes_judge_truly }
import ./ropes { Rigging, Rope }
import ./shuffle { Peg, Shuffle, pegs }

pub data Clues { act: Act, tear: Peg, peeks: List<Peek> }

// These ropes do what the tags say, and would have shown every peek.
pub spec fn Clues.suit(self, rigging: Rigging) -> Bool {
  suits_tags = every rope: Rope { tag_on(@act, rope).describes(rigging.shuffle(rope)) }
  suits_tags and every peek in @peeks { rigging.row_after(peek.pulls).masks[@tear] == peek.mask }
}

// `deduced` has the threads that follow from the clues, whether or not the player has tied them.
// `possible` has, for each rope, the shuffles that suit its tag and those threads.
pub data Findings { deduced: Notes, possible: List<List<Shuffle>> }

pub spec fn Findings.are_true(self, rigging: Rigging) -> Bool {
  are_true(@deduced, rigging) and has_all(@possible, rigging)
}

spec fn has_all(possible: [List<Shuffle>], rigging: Rigging) -> Bool {
  possible.size == 3 and every rope: Rope { possible[Int(rope)].has(rigging.shuffle(rope)) }
}

// Reads threads from the peeks and from the tags in turn, until neither gives any more.
pub fn Clues.work_out(self) -> Findings {
  claim every rigging: Rigging {
    if @suit(rigging) { result.are_true(rigging) }
  }

  var deduced = @read_peeks(Notes {})
  var possible = Rope.all.map(rope => @candidates(deduced, rope))
  loop {
    invariant every rigging: Rigging {
      if @suit(rigging) { are_true(deduced, rigging) and has_all(possible, rigging) }
    }

    more = @read_peeks(read_tags(deduced, possible))
    if more == deduced { return Findings { deduced, possible } }
    deduced = more
    possible = Rope.all.map(rope => possible[Int(rope)].filter(it => deduced.sketch(rope).fits(it)))
  }
}

fn Clues.candidates(self, notes: Notes, rope: Rope) -> List<Shuffle> {
  claim every rigging: Rigging {
    if @suit(rigging) and are_true(notes, rigging) { result.has(rigging.shuffle(rope)) }
  }

  candidates(notes.sketch(rope), tag_on(@act, rope))
}

// The first peek that gives away a thread which these notes lack, and that thread.
pub fn Clues.first_revealed(self, notes: Notes) -> (Int, Thread)? {
  claim if result is some((_, thread)) {
    every rigging: Rigging {
      if @suit(rigging) and are_true(notes, rigging) { thread.is_true(rigging) }
    }
  }

  for index, peek in @peeks {
    if notes.judge(peek, @tear) is :reveals(thread) {
      prove every rigging: Rigging {
        if @suit(rigging) and are_true(notes, rigging) { thread.is_true(rigging) }
      } by {
        true_notes_judge_truly(notes, rigging, peek, @tear)
      }

      return (index, thread)
    }
  }

  none
}

// The first thread that the rope's tag adds to these notes.
pub fn Clues.first_forced(self, notes: Notes, rope: Rope) -> Thread? {
  claim if result is some(thread) {
    every rigging: Rigging {
      if @suit(rigging) and are_true(notes, rigging) { thread.is_true(rigging) }
    }
  }

  forced_threads(notes, rope, @candidates(notes, rope)).first()
}

pub fn Clues.clash_with(self, notes: Notes) -> Bool {
  claim every rigging: Rigging {
    if @suit(rigging) and are_true(notes, rigging) { not result }
  }

  prove every rigging: Rigging {
    every peek in @peeks {
      if @suit(rigging) and are_true(notes, rigging) { notes.judge(peek, @tear) != :conflicts }
    }
  } by {
    true_notes_judge_truly(notes, rigging, peek, @tear)
  }

  @peeks.any(peek => notes.judge(peek, @tear) == :conflicts)
}

// Whether these notes suit the tags, and clash with no peek.
pub fn Clues.allow(self, notes: Notes) -> Bool {
  not @clash_with(notes) and Rope.all.all(rope => not @candidates(notes, rope).is_empty())
}

// Whether the thread can't be true.
pub fn Clues.rule_out(self, thread: Thread, found: Findings) -> Bool {
  claim every rigging: Rigging {
    if @suit(rigging) and found.are_true(rigging) and thread.is_true(rigging) { not result }
  }

  var supposed = copy found.deduced
  supposed.tie(thread)
  not sources(found.possible[Int(thread.rope)], thread.to).has(thread.from) or @clash_with(supposed)
}

fn Clues.read_peeks(self, take notes: Notes) -> Notes {
  claim every rigging: Rigging {
    if @suit(rigging) and are_true(old notes, rigging) { are_true(result, rigging) }
  }

  while @first_revealed(notes) is some((_, thread)) { notes.tie(thread) }
  notes
}

fn read_tags(take notes: Notes, possible: [List<Shuffle>]) -> Notes {
  claim every rigging: Rigging {
    if has_all(possible, rigging) and are_true(old notes, rigging) { are_true(result, rigging) }
  }

  for rope in Rope.all {
    for thread in forced_threads(notes, rope, possible[Int(rope)]) { notes.tie(thread) }
  }

  notes
}

// The rope's threads that these notes lack, and that all of its possible shuffles have.
fn forced_threads(notes: Notes, rope: Rope, possible: [Shuffle]) -> List<Thread> {
  claim every thread in result {
    thread.rope == rope and every shuffle in possible { shuffle.target(thread.from) == thread.to }
  }

  var forced = List<Thread>()
  for to in pegs {
    if notes.sketch(rope).source(to) is none and sources(possible, to) is [from] {
      forced.push(Thread { rope, from, to })
    }
  }

  forced
}
