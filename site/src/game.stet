// The page's state, and everything that changes it.
import widgets/dialog
import ./rules/advice { Advice, advise }
import ./rules/deal { last_night }
import ./rules/masks { Mask, Row }
import ./rules/notes { Thread }
import ./rules/ropes { Rope }
import ./rules/show { Show }
import ./rules/shuffle { Peg, peg_count }

pub var show = Show(:rehearsal, 1)

pub live advice: Advice? = if @show.prompter == :speaking and @show.phase != :over {
  advise(@show)
} else {
  none
}

pub live prompted_step = @advice?.next_step(@show.cue)

// These two last only a moment.
pub var glimpse: Mask? = none
pub var tugged: Rope? = none

// After the show, the ropes can be pulled in plain sight. That moves this row, and not the show's.
var encore: Row? = none

// Backstage this is always the opening row, so nothing leaks while the curtain falls.
pub live row_on_stage = if @show.final_row() is some(row) {
  @encore else row
} else {
  Row.opening()
}

pub fn pull(rope: Rope) {
  if @show.phase == :over {
    play_answer.stop()
    return pull_in_sight(rope)
  }

  if not @show.can_pull() { return }
  @show.pull(rope)
  @glimpse = none
  tug(rope)
}

pub fn chain(pulls: [Rope]) {
  for rope in pulls { pull(rope) }
}

pub fn take_back() { @show.rewind(max(@show.cue.size - 1, 0)) }

pub fn rehang() { @show.rewind(0) }

pub fn peek() {
  if @show.peek() is some(mask) { light_tear(mask) }
}

pub fn tie(thread: Thread) { @show.tie(thread) }

pub fn cut(rope: Rope, from: Peg) { @show.cut(rope, from) }

pub fn tie_the_rest(rope: Rope) { @show.tie_the_rest(rope) }

pub fn toggle_prompter() { @show.toggle_prompter() }

pub action raise_curtain() {
  skip if running

  expected = @show.expected_matches()
  if expected < peg_count {
    detail = "By your notes, {expected} of {peg_count} masks are in place. Right or wrong, this ends the night."
    is_sure = await dialog.confirm(
      "Raise the curtain?",
      detail: detail,
      accept: "Raise it anyway",
      decline: "Not yet",
    )
    if not is_sure { return }
  }

  clear_stage()
  @show.raise_curtain()
}

pub action play_answer() {
  restart if running

  puzzle = @show.revealed() else return
  @encore = Row.opening()
  for rope in puzzle.solution {
    await sleep(1.3s)
    pull_in_sight(rope)
  }
}

pub fn start_next_night() {
  clear_stage()
  @show = Show(@show.act, @show.night % last_night + 1)
}

fn pull_in_sight(rope: Rope) {
  puzzle = @show.revealed() else return
  @encore = @row_on_stage.after(puzzle.rigging.shuffle(rope))
  tug(rope)
}

fn clear_stage() {
  play_answer.stop()
  @encore = none
  @glimpse = none
}

action tug(rope: Rope) {
  restart if running

  @tugged = rope
  await sleep(160ms)
  @tugged = none
}

action light_tear(mask: Mask) {
  restart if running

  @glimpse = mask
  await sleep(3s)
  @glimpse = none
}
