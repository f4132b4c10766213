// Deals the puzzle for an act and a night. It's the same for everyone, so that it can be shared.
import random { Rng }
import ./acts { Act, tag_on }
import ./masks { Row }
import ./puzzle { Puzzle }
import ./ropes { Cue, Rigging, Rope, max_pulls }
import ./search { shortest_cues }
import ./shuffle { Peg, Shuffle, peg_count, pegs }
import ./tags { Tag }

pub const last_night = 1001
const fewest_masks_moved = 5

pub type Night = Int where 1 <= it <= last_night

pub fn deal(act: Act, night: Night) -> Puzzle {
  var rng = random.stream(night, Int(act))
  loop {
    if propose(edit rng, act) is some(puzzle) { return puzzle }
  }
}

fn propose(edit rng: Rng, act: Act) -> Puzzle? {
  sun = random_shuffle(edit rng, tag_on(act, :sun))
  moon = random_shuffle(edit rng, tag_on(act, :moon))
  star = random_shuffle(edit rng, tag_on(act, :star))
  rigging = Rigging { shuffles: [sun, moon, star] }
  tear = rng.below(peg_count)
  routes = pegs.filter_map(peg => route(rigging, peg, tear))
  solution = try rng.choice(worthy_solutions(rigging, act.pulls))
  Puzzle.checked(rigging, tear, routes, solution)
}

fn random_shuffle(edit rng: Rng, tag: Tag) -> Shuffle {
  var targets = pegs
  loop {
    rng.shuffle(edit targets)
    shuffle = Shuffle.from_targets(targets) else continue
    if targets != pegs and tag.describes(shuffle) { return shuffle }
  }
}

fn route(rigging: Rigging, from: Peg, to: Peg) -> Cue? {
  shortest_cues<Peg>(from, max_pulls, (peg, rope) => rigging.shuffle(rope).target(peg)).get(to)
}

// A request is worth making if it has no shorter answer and moves most masks, and the first answer
// that's found uses every rope. Another that's as short may not.
fn worthy_solutions(rigging: Rigging, pulls: Int) -> List<Cue> {
  cues = shortest_cues(Row.opening(), pulls, (row, rope) => row.after(rigging.shuffle(rope)))
  var worthy = List<Cue>()
  for row, cue in cues {
    moved = pegs.count(peg => row.masks[peg].home != peg)
    if cue.size == pulls and moved >= fewest_masks_moved and Rope.all.all(rope => cue.has(rope)) {
      worthy.push(cue)
    }
  }

  worthy
}
