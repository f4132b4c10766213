// Finds the shortest cues by trying every pull, breadth first.
import ./ropes { Cue, Rope }

// Maps everything that's within `most_pulls` of `start` to a shortest cue that reaches it, nearest
// first. `pull` returns none if what a rope would do isn't known.
pub fn shortest_cues<T: Key + Copy + Owned>(
  start: T,
  most_pulls: Int,
  pull: fn(T, Rope) -> T?,
) -> Map<T, Cue> {
  var cues = Map<T, Cue>(), waiting = Deque<(T, Cue)>()
  cues[start] = []
  waiting.push_back((start, []))
  while waiting.pop_front() is some((state, cue)) {
    if cue.size >= most_pulls { break }
    for rope in Rope.all {
      next = pull(state, rope) else continue
      if cues.has(next) { continue }
      longer = Cue.of(copy cue + [rope]) else continue
      cues[next] = longer
      waiting.push_back((next, longer))
    }
  }

  cues
}
