// A puzzle carries the evidence that it's fair, and can't be built without it.
import json { Json }
import ./masks { Mask, Row }
import ./ropes { Cue, Rigging, Rope }
import ./shuffle { Peg, peg_count }

pub type Puzzle {
  pub readonly rigging: Rigging,
  pub readonly tear: Peg,
  pub readonly request: Row,
  pub readonly solution: Cue,
  routes: List<Cue>,
}
  // Any peg's mask can be brought to the tear.
  claim @routes.size == peg_count
  claim every peg in 0..peg_count { @rigging.row_after(@routes[peg]).masks[@tear].home == peg }
  // The requested row can be reached, but not by doing nothing.
  claim @rigging.row_after(@solution) == @request
  claim @request != Row.opening()

pub Puzzle is Json

// Makes the puzzle that asks for the row which `solution` sets. It returns none unless that moves
// a mask, and `routes[peg]` brings each peg's mask to the tear.
pub fn Puzzle.checked(rigging: Rigging, tear: Peg, routes: List<Cue>, solution: Cue) -> Puzzle? {
  if routes.size != peg_count { return none }
  for peg in 0..peg_count {
    if rigging.carry(peg, routes[peg]) != tear { return none }
  }

  request = rigging.row_after(solution)
  if request == Row.opening() { return none }
  Puzzle { rigging, tear, request, solution, routes }
}

pub fn Puzzle.mask_at_tear(self, pulls: [Rope]) -> Mask { @rigging.row_after(pulls).masks[@tear] }

// The limit is written out, so that a change to `max_pulls` can't stretch the promise.
pub proof fn eight_pulls_are_enough(puzzle: Puzzle, mask: Mask) {
  claim puzzle.routes[mask.home].size <= 8 and puzzle.mask_at_tear(puzzle.routes[mask.home]) == mask
  claim puzzle.solution.size <= 8 and puzzle.rigging.row_after(puzzle.solution) == puzzle.request
}
