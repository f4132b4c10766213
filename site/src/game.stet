// The page's state, and everything that changes it.
import ./rules/masks { Mask }
import ./rules/notes { Thread }
import ./rules/ropes { Rope }
import ./rules/show { Show }
import ./rules/shuffle { Peg }

pub var show = Show(:rehearsal, 1)

// These two last only a moment.
pub var glimpse: Mask? = none
pub var tugged: Rope? = none

pub fn pull(rope: Rope) {
  if not @show.can_pull() { return }
  @show.pull(rope)
  @glimpse = none
  tug(rope)
}

pub fn take_back() { @show.rewind(max(@show.cue.size - 1, 0)) }

pub fn rehang() { @show.rewind(0) }

pub fn peek() {
  if @show.peek() is some(mask) { light_tear(mask) }
}

pub fn tie(thread: Thread) { @show.tie(thread) }

pub fn cut(rope: Rope, from: Peg) { @show.cut(rope, from) }

action tug(rope: Rope) {
  restart if running

  @tugged = rope
  await sleep(160ms)
  @tugged = none
}

action light_tear(mask: Mask) {
  restart if running

  @glimpse = mask
  await sleep(3s)
  @glimpse = none
}
