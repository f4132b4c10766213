import ./steps { peek_times, pull_all }

test "a peek costs a coin and rehangs the masks, and isn't sold twice" {
  var show = Show(:gala, 1)
  expect show.peek_refusal() == :nothing_pulled
  pull_all(edit show, [:sun, :moon])
  mask = show.peek() else panic("the peek was refused")
  expect show.coins == 19 and show.cue.is_empty()
  pull_all(edit show, [:sun, :moon])
  expect show.peek_refusal() == :already_seen(mask)
}

test "with an empty purse there's no peeking, but the show can still be won" {
  var show = Show(:gala, 1)
  peek_times(edit show, 20)
  solution = copy show.puzzle.solution
  pull_all(edit show, solution)
  expect show.peek_refusal() == :no_coins
  expect not show.is_triumph()
  show.raise_curtain()
  expect show.is_triumph()
}

test "a sequence stops at eight pulls" {
  var show = Show(:matinee, 1)
  for _ in 0..9 { show.pull(:star) }
  expect show.cue.size == 8
}

test "once the curtain is up, nothing changes" {
  var show = Show(:matinee, 1)
  show.pull(:sun)
  show.tie(Thread { rope: :sun, from: 0, to: 1 })
  show.raise_curtain()
  finished = copy show
  show.pull(:moon)
  show.rewind(0)
  show.toggle_prompter()
  show.cut(:sun, 0)
  show.tie(Thread { rope: :moon, from: 0, to: 1 })
  expect show.peek() is none
  expect show == finished and not show.is_triumph()
}
