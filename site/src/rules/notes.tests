fn notes_of(threads: [(Rope, Peg, Peg)]) -> Notes {
  var notes = Notes {}
  for (rope, from, to) in threads { notes.tie(Thread { rope, from, to }) }
  notes
}

// Joy starts on peg 2, and is seen at a tear on peg 5.
fn standing(threads: [(Rope, Peg, Peg)]) -> Standing {
  notes_of(threads).judge(Peek { pulls: [:sun, :moon, :star], mask: :joy }, 5)
}

test "a peek agrees with an unbroken path to the tear" {
  expect standing([(:sun, 2, 0), (:moon, 0, 6), (:star, 6, 5)]) == :agrees
}

test "a peek reveals the one missing thread, wherever it is" {
  expect standing([(:moon, 0, 6), (:star, 6, 5)]) == :reveals(Thread { rope: :sun, from: 2, to: 0 })
  expect standing([(:sun, 2, 0), (:star, 6, 5)]) == :reveals(Thread { rope: :moon, from: 0, to: 6 })
  expect standing([(:sun, 2, 0), (:moon, 0, 6)]) == :reveals(Thread { rope: :star, from: 6, to: 5 })
  expect standing([(:sun, 2, 0)]) == :unexplained
}

test "a peek conflicts if the paths from its two ends miss each other" {
  expect standing([(:sun, 2, 0), (:moon, 0, 6), (:star, 6, 4)]) == :conflicts
  expect standing([(:sun, 1, 0), (:moon, 0, 6), (:star, 6, 5)]) == :conflicts
  expect standing([(:sun, 2, 1), (:moon, 0, 6), (:star, 6, 5)]) == :conflicts
}

test "a new thread replaces those that share an end with it" {
  notes = notes_of([(:sun, 0, 1), (:sun, 2, 3), (:sun, 4, 5), (:sun, 0, 3)])
  expect notes == notes_of([(:sun, 0, 3), (:sun, 4, 5)])
}

test "a forecast is made only where the threads reach" {
  notes = notes_of([(:sun, 2, 0), (:moon, 0, 6)])
  expect notes.forecast(6, [:sun, :moon]) == :joy
  expect notes.forecast(6, [:moon, :sun]) is none
  expect notes.forecast(6, []) == :love
}
