import ./acts { Act }
import ./deal { Night, deal }
import ./roses { roses_for }

// Plays the rest of a night by doing as the prompter says, which may add only true threads and
// remove only false ones.
fn obey(take show: Show) -> Show {
  truth = deal(show.act, show.night).rigging
  for _ in 0..100 {
    before = copy show.notes
    match advise(show) {
      :tie_from_peek(_, thread) | :tie_from_tag(thread) => show.tie(thread)
      :tie_the_rest(rope) => show.tie_the_rest(rope)
      :ask(question) => {
        for rope in question.pulls() { show.pull(rope) }
        if show.peek() is none { panic("the peek was refused") }
      }
      :set_row(cue) => {
        for rope in cue { show.pull(rope) }
        show.raise_curtain()
        return show
      }
      else => panic("the prompter is stuck")
    }

    for rope in Rope.all {
      for peg in pegs {
        (was, now) = (before.sketch(rope).target(peg), show.notes.sketch(rope).target(peg))
        right = truth.shuffle(rope).target(peg)
        expect now == was or now == right or (now is none and was != right)
      }
    }
  }

  panic("the prompter is going round in a circle")
}

fn with_threads(act: Act, night: Night, threads: [Thread]) -> Show {
  var show = Show(act, night)
  for thread in threads { show.tie(thread) }
  show
}

// slow/every_night.sh asks this of every puzzle.
fn wins_within_par(act: Act, night: Night) -> Bool {
  show = obey(Show(act, night))
  show.is_triumph() and show.peeks.size <= act.par
}

test "following the prompter wins the night within par" (act: Act) {
  set_time_limit(120s)
  expect wins_within_par(act, 1 + 100 * each(0..=10))
}

// Chance would seldom give a true thread or a finished rope, so these are drawn too.
type Hunch = any_thread(Thread) | true_thread(Rope, Peg) | whole_rope(Rope, like: Rope)

fn threads_from(hunch: Hunch, truth: Rigging) -> List<Thread> {
  match hunch {
    :any_thread(thread) => [thread]
    :true_thread(rope, from) => [Thread { rope, from, to: truth.shuffle(rope).target(from) }]
    :whole_rope(rope, like) =>
      pegs.map(from => Thread { rope, from, to: truth.shuffle(like).target(from) })
  }
}

test "whatever has been tied, it wins within par, by the same peeks as from empty notes" (
  act: Act,
  night: Night,
  hunches: List<Hunch>,
) {
  set_time_limit(5m)
  truth = deal(act, night).rigging
  show = obey(with_threads(act, night, hunches.flat_map(hunch => threads_from(hunch, truth))))
  expect show.is_triumph() and show.peeks.size <= act.par
  expect show.peeks == obey(Show(act, night)).peeks
}

test "any first thread in the first night still leads to three roses" {
  set_time_limit(5m)
  (rope, from) = (each(Rope.all), each(pegs))
  for to in pegs {
    show = obey(with_threads(:rehearsal, 1, [Thread { rope, from, to }]))
    expect roses_for(show) == 3 and show.peeks.size <= 11 and show.cue == [:moon, :sun, :star]
  }
}

test "a thread that defies a peek or a tag is pointed out" {
  var show = Show(:rehearsal, 1)
  show.tie(Thread { rope: :star, from: 0, to: 1 })
  show.tie(Thread { rope: :star, from: 1, to: 2 })
  expect advise(show) == :recheck_tag(:star)
  show.pull(:star)
  _ = show.peek()
  expect advise(show) == :recheck_peek(0)
}

test "finished notes that can't make the row are doubted" {
  var show = Show(:gala, 1)
  for rope in Rope.all {
    for peg in pegs { show.tie(Thread { rope, from: peg, to: peg }) }
  }

  expect advise(show) == :recheck_everything
}

test "with an empty purse, the prompter doesn't ask for a peek" {
  var show = Show(:gala, 1)
  for code in 0..20 {
    for digit in [code / 9, code / 3 % 3, code % 3] { show.pull(Rope.all[digit]) }
    _ = show.peek()
  }

  expect advise(show) == :guess
}
