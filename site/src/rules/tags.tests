// A player goes by a tag's words, so these tests do too, and not by its name or its `ring_sizes`.
import ./acts { Act, tag_on }
import ./deal { deal, last_night }
import ./ropes { Rope }
import ./samples { all_shuffles }
import ./shuffle { Peg, pegs }

fn number(word: Str) -> Int {
  2 + (["two", "three", "four", "five"].find(word) else panic("not a number"))
}

// How many rings the words promise, and how many masks are in each.
fn promise(label: Str) -> (Int, Int)? {
  match label.split(' ').list() {
    ["swaps", count, "pairs"] => (number(count), 2)
    ["turns", "a", "ring", "of", size] => (1, number(size))
    ["turns", count, "rings", "of", size] => (number(count), number(size))
    ["has", "lost", "its", "tag"] => none
    else => panic("these words are new")
  }
}

fn pulls_to_come_home(shuffle: Shuffle, home: Peg) -> Int {
  var peg = shuffle.target(home), pulls = 1
  while peg != home {
    peg = shuffle.target(peg)
    pulls += 1
  }

  pulls
}

fn is_true_of(label: Str, shuffle: Shuffle) -> Bool {
  (rings, size) = promise(label) else return true
  trips = pegs.map(peg => pulls_to_come_home(shuffle, peg)).filter(pulls => pulls > 1)
  trips == List.filled(rings * size, size)
}

test "a tag allows just the shuffles that its words describe" {
  tag = each(Tag.all)
  for shuffle in all_shuffles() {
    expect tag.describes(shuffle) == is_true_of(tag.label, shuffle)
  }
}

test "on every night, each rope does what its tag says" {
  set_time_limit(5m)
  act = each(Act.all)
  for night in 1..=last_night {
    rigging = deal(act, night).rigging
    for rope in Rope.all {
      expect is_true_of(tag_on(act, rope).label, rigging.shuffle(rope))
    }
  }
}
