// Steps that the tests of a show and of a season share. They play as the page does, by moves.
import ./ropes { Rope }
import ./season { Change, Season }
import ./show { Move, Show }

// These count in base three, so each number from 0 to 26 gives pulls of its own.
pub fn different_pulls(number: Int) -> List<Rope> {
  [number / 9, number / 3 % 3, number % 3].map(digit => Rope.all[digit])
}

pub fn make(edit show: Show, move: Move) { _ = show.play(move) }

// Pulls one rope at a time.
pub fn pull_all(edit show: Show, pulls: [Rope]) {
  for rope in pulls { make(edit show, :chain([rope])) }
}

pub fn peek_after(edit show: Show, pulls: [Rope]) {
  pull_all(edit show, pulls)
  if show.play(:peek) is none { panic("the peek was refused") }
}

// Pays for this many different peeks.
pub fn peek_times(edit show: Show, count: Int) {
  for number in 0..count { peek_after(edit show, different_pulls(number)) }
}

// Asks for the change as a tab that's up to date would.
pub fn ask(edit season: Season, change: Change) { _ = season.apply(season.playing(), change) }

pub fn play(edit season: Season, moves: [Move]) {
  for move in moves { ask(edit season, :play(move)) }
}
