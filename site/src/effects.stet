// What passes on the stage, and is never saved.
import ./orchestra
import ./rules/masks { Mask, Row }
import ./rules/ropes { Rope }
import ./rules/show { Show }

// These two last only a moment.
pub var glimpse: Mask? = none
pub var tugged: Rope? = none

// After the show, the ropes can be pulled in plain sight. That moves this row, and not the show's.
var encore: Row? = none

// Backstage this is always the opening row, so nothing leaks while the curtain falls.
pub fn row_on_stage(show: Show) -> Row {
  if show.final_row() is some(row) { @encore else row } else { Row.opening() }
}

pub action light_tear(mask: Mask) {
  restart if running

  orchestra.announce(mask)
  @glimpse = mask
  await sleep(3s)
  @glimpse = none
}

pub fn pull_behind_curtain(pulls: [Rope]) {
  @glimpse = none
  if pulls.last() is some(rope) { tug(rope) }
}

pub fn pull_in_sight(show: Show, rope: Rope) {
  play_answer.stop()
  move_encore(show, rope)
}

pub action play_answer(show: Show) {
  restart if running

  puzzle = show.revealed() else return
  @encore = Row.opening()
  for rope in puzzle.solution {
    await sleep(1.3s)
    move_encore(show, rope)
  }
}

// Call this whenever another show may take the stage, so that nothing of this one's follows it.
pub fn clear_stage() {
  play_answer.stop()
  @encore = none
  @glimpse = none
}

fn move_encore(show: Show, rope: Rope) {
  puzzle = show.revealed() else return
  @encore = row_on_stage(show).after(puzzle.rigging.shuffle(rope))
  tug(rope)
}

action tug(rope: Rope) {
  restart if running

  orchestra.pluck(rope)
  @tugged = rope
  await sleep(160ms)
  @tugged = none
}
