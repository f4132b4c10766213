import ./acts { Act }
import ./deal { Night }

// Plays a whole night by doing as the prompter says.
fn obey(act: Act, night: Night) -> Show {
  var show = Show(act, night)
  while show.phase != :over {
    match advise(show) {
      :tie_from_peek(_, thread) | :tie_from_tag(thread) => show.tie(thread)
      :tie_the_rest(rope) => show.tie_the_rest(rope)
      :ask(question) => {
        for rope in question.pulls() { show.pull(rope) }
        if show.peek() is none { panic("the peek was refused") }
      }
      :set_row(cue) => {
        for rope in cue { show.pull(rope) }
        show.raise_curtain()
      }
      else => panic("the prompter is stuck")
    }
  }

  show
}

// slow/every_night.sh asks this of every puzzle.
fn wins_within_par(act: Act, night: Night) -> Bool {
  show = obey(act, night)
  show.is_triumph() and show.peeks.size <= act.par
}

test "following the prompter wins the night within par" (act: Act) {
  set_time_limit(120s)
  expect wins_within_par(act, 1 + 100 * each(0..=10))
}

test "a thread that defies a peek or a tag is pointed out" {
  var show = Show(:rehearsal, 1)
  show.tie(Thread { rope: :star, from: 0, to: 1 })
  show.tie(Thread { rope: :star, from: 1, to: 2 })
  expect advise(show) == :recheck_tag(:star)
  show.pull(:star)
  _ = show.peek()
  expect advise(show) == :recheck_peek(0)
}

test "finished notes that can't make the row are doubted" {
  var show = Show(:gala, 1)
  for rope in Rope.all {
    for peg in pegs { show.tie(Thread { rope, from: peg, to: peg }) }
  }

  expect advise(show) == :recheck_everything
}

test "with an empty purse, the prompter doesn't ask for a peek" {
  var show = Show(:gala, 1)
  for code in 0..20 {
    for digit in [code / 9, code / 3 % 3, code % 3] { show.pull(Rope.all[digit]) }
    _ = show.peek()
  }

  expect advise(show) == :guess
}
