// Finds the shortest cues by trying every pull, breadth first.
import ./ropes { Cue, Rope }

// Maps everything that's within `most_pulls` of `start` to a shortest cue that reaches it, nearest
// first. `pull` returns none if what a rope would do isn't known.
pub fn shortest_cues<T: Key + Copy + Owned>(
  start: T,
  most_pulls: Int,
  pull: pure fn(T, Rope) -> T?,
) -> Map<T, Cue> {
  claim every state, cue in result { reached(start, cue, pull) == state }

  var cues = Map<T, Cue>(), waiting = Deque<(T, Cue)>()
  cues[start] = []
  waiting.push_back((start, []))
  while waiting.pop_front() is some((state, cue)) {
    invariant every other, way in cues { reached(start, way, pull) == other }
    invariant every (other, way) in waiting { reached(start, way, pull) == other }

    if cue.size >= most_pulls { break }
    for rope in Rope.all {
      next = pull(state, rope) else continue
      if cues.has(next) { continue }
      longer = Cue.of(copy cue + [rope]) else continue
      cues[next] = longer
      waiting.push_back((next, longer))
    }
  }

  cues
}

// Where these pulls lead from `start`, if each of them is known.
pub spec fn reached<T: Copy + Owned>(start: T, pulls: [Rope], pull: pure fn(T, Rope) -> T?) -> T? {
  last = pulls.last() else return start
  pull(try reached(start, pulls[..pulls.size - 1], pull), last)
}
