import json
import ./acts { Act }
import ./deal { Night, deal }
import ./roses { roses_for }
import ./shuffle { pegs }
import ./steps { make, peek_after, peek_times, pull_all }

// Plays the rest of a night by doing as the prompter says, which may add only true threads and
// remove only false ones.
fn obey(take show: Show) -> Show {
  truth = deal(show.act, show.night).rigging
  for _ in 0..100 {
    before = copy show.notes
    match advise(show) {
      :cut(thread) => make(edit show, :cut(thread.rope, thread.from))
      :tie_from_peek(_, thread) | :tie_from_tag(thread) => make(edit show, :tie(thread))
      :tie_the_rest(rope) => make(edit show, :tie_the_rest(rope))
      :suggest_peek(suggestion) => peek_after(edit show, suggestion.pulls())
      :set_row(cue) | :dictate_row(cue) => {
        pull_all(edit show, cue)
        show.raise_curtain()
        return show
      }
      else => panic("the prompter is stuck")
    }

    for rope in Rope.all {
      for peg in pegs {
        (was, now) = (before.sketch(rope).target(peg), show.notes.sketch(rope).target(peg))
        right = truth.shuffle(rope).target(peg)
        expect now == was or now == right or (now is none and was != right)
      }
    }
  }

  panic("the prompter is going round in a circle")
}

fn with_threads(act: Act, night: Night, threads: [Thread]) -> Show {
  var show = Show(act, night)
  for thread in threads { make(edit show, :tie(thread)) }
  show
}

// slow/every_night.sh asks this of every puzzle.
fn wins_within_par(act: Act, night: Night) -> Bool {
  show = obey(Show(act, night))
  show.is_triumph() and show.peeks.size <= act.par
}

test "following the prompter wins the night within par" (act: Act) {
  set_time_limit(120s)
  expect wins_within_par(act, 1 + 100 * each(0..=10))
}

// Chance would seldom give a true thread or a finished rope, so these are drawn too.
type Hunch = any_thread(Thread) | true_thread(Rope, Peg) | whole_rope(Rope, like: Rope)

fn threads_from(hunch: Hunch, truth: Rigging) -> List<Thread> {
  match hunch {
    :any_thread(thread) => [thread]
    :true_thread(rope, from) => [Thread { rope, from, to: truth.shuffle(rope).target(from) }]
    :whole_rope(rope, like) =>
      pegs.map(from => Thread { rope, from, to: truth.shuffle(like).target(from) })
  }
}

test "whatever has been tied, it wins within par, by the same peeks as from empty notes" (
  act: Act,
  night: Night,
  hunches: List<Hunch>,
) {
  set_time_limit(5m)
  truth = deal(act, night).rigging
  show = obey(with_threads(act, night, hunches.flat_map(hunch => threads_from(hunch, truth))))
  expect show.is_triumph() and show.peeks.size <= act.par
  expect show.peeks == obey(Show(act, night)).peeks
}

test "any first thread in the first night still leads to three roses" {
  set_time_limit(5m)
  (rope, from) = (each(Rope.all), each(pegs))
  for to in pegs {
    show = obey(with_threads(:rehearsal, 1, [Thread { rope, from, to }]))
    expect roses_for(show) == 3 and show.peeks.size <= 11 and show.cue == [:moon, :sun, :star]
  }
}

test "a thread that defies a peek or a tag is cut by name, but not while it may be true" {
  threads = [(1, 2), (2, 1), (3, 4), (4, 5)].map(((from, to)) => Thread { rope: :sun, from, to })
  var show = with_threads(:rehearsal, 1, threads)

  // The tag doesn't allow both of the last two, but either could be the wrong one.
  expect advise(show) is :suggest_peek(_)

  // This shows that Sun carries peg 0 to 2, so it swaps them.
  peek_after(edit show, [:sun])
  expect advise(show) == :cut(threads[0])
  make(edit show, :cut(:sun, 1))
  expect advise(show) == :cut(threads[1])
  make(edit show, :cut(:sun, 2))
  expect advise(show) == :tie_from_peek(0, Thread { rope: :sun, from: 0, to: 2 })
}

test "a thread is cut if it clashes with a peek, even one that gives no thread away" {
  thread = Thread { rope: :sun, from: 5, to: 5 }
  var show = with_threads(:gala, 77, [thread])
  peek_after(edit show, [:sun, :sun])
  expect show.peeks[0].mask.home == 5 and show.tear() == 6
  expect advise(show) == :cut(thread)
}

test "finished notes that can't make the row get a peek, like any other guesses" {
  threads = Rope.all.flat_map(rope => pegs.map(peg => Thread { rope, from: peg, to: peg }))
  expect advise(with_threads(:gala, 1, threads)) == advise(Show(:gala, 1))
}

test "with an empty purse, the prompter doesn't ask for a peek" {
  var show = Show(:gala, 1)
  peek_times(edit show, 20)
  expect advise(show) == :start_guessing
}

// Peeks at all that Sun and Moon do and at nothing of Star's, and ties their true threads.
fn knowing_all_but_star(night: Night) -> Show {
  truth = deal(:gala, night).rigging
  threads = [Rope.sun, :moon].flat_map(rope => threads_from(:whole_rope(rope, like: rope), truth))
  var show = with_threads(:gala, night, threads)
  ways_back = shortest_cues<Peg>(show.tear(), 7, (peg, rope) => show.notes.sketch(rope).source(peg))
  for _, way_back in ways_back {
    for rope in [Rope.sun, :moon] { peek_after(edit show, [rope] + way_back.reversed()) }
  }

  show
}

fn guess_star(edit show: Show, like: Rope) {
  truth = deal(show.act, show.night).rigging
  for thread in threads_from(:whole_rope(:star, like), truth) { make(edit show, :tie(thread)) }
}

test "a row that needs no guess is given in full, if a guess could fake it" {
  answer: Cue = [:moon, :sun, :sun, :moon, :moon, :sun]
  var show = knowing_all_but_star(128)
  expect advise(show) == :set_row(answer)
  guess_star(edit show, like: :sun)
  expect advise(show) == :dictate_row(answer)

  // This is where a search from the usual hint might have ended.
  pull_all(edit show, answer[..5] + [:star])
  expect show.expected_matches() == 7
  show.raise_curtain()
  expect not show.is_triumph()
}

test "the last coin goes on a guess, and only then is the row risked" {
  var show = knowing_all_but_star(77)
  guess_star(edit show, like: :star)
  for coin in 0..6 {
    expect advise(show) is :suggest_peek(_)
    peek_after(edit show, List.filled_by(8, at => if at == coin { Rope.moon } else { :sun }))
  }

  expect show.coins == 0
  expect advise(show) == :risk_row([:star, :sun, :sun, :moon, :moon, :sun])
  guess_star(edit show, like: :moon)
  expect advise(show) == :risk_row(none)
}

test "the prompter gives up on a save whose ropes defy their tags" {
  edited = json.encode(Show(:gala, 77)).replace("gala", "rehearsal").replace(":20", ":16")
  var show = json.decode<Show>(edited)

  // Sun carries peg 4 to the tear and peg 5 to peg 4, which no swap does.
  peek_after(edit show, [:sun])
  peek_after(edit show, [:sun, :sun])
  expect advise(show) == :baffled
}
