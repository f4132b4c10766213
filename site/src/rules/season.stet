// Everything that's saved: a show for each act, and the roses won so far.
import json { Json }
import ./acts { Act }
import ./deal { Night, last_night }
import ./masks { Mask }
import ./roses { roses_for }
import ./show { Move, Show }

type RoseCount = Int where 0 <= it <= 3

pub type Season { act: Act, shows: [Show; 4], best: Map<(Act, Night), RoseCount> = Map() }
  // Each act's slot holds a show of that act.
  claim every act in Act.all { @shows[Int(act)].act == act }

pub Season is Json

pub fn Season.new() -> Season {
  claim result.act == :rehearsal and result.roses() == 0
  claim every act: Act { result.show_in(act).night == 1 }

  shows = [Show(:rehearsal, 1), Show(:matinee, 1), Show(:premiere, 1), Show(:gala, 1)]
  Season { act: :rehearsal, shows }
}

// The show that's on stage.
pub fn Season.show(self) -> read Show { @shows[Int(@act)] }

pub fn Season.show_in(self, act: Act) -> read Show { @shows[Int(act)] }

pub fn Season.play(edit self, move: Move) -> Mask? {
  claim @act == old @act and @show().continues(old @show())
  claim @keeps_other_acts(old self) and identical(@best, old @best)

  @shows[Int(@act)].play(move)
}

pub fn Season.choose(edit self, act: Act) {
  claim @show().act == act
  claim identical(self, Season { ..old self, act })

  @act = act
}

pub fn Season.start(edit self, act: Act, night: Night) {
  claim @show().act == act and identical(@show(), Show(act, night))
  claim @keeps_other_acts(old self) and identical(@best, old @best)

  @act = act
  @shows[Int(act)] = Show(act, night)
}

pub fn Season.start_next_night(edit self) {
  spec finished = old @show().night
  claim @act == old @act and @show().night == if finished == 1001 { 1 } else { finished + 1 }
  claim @keeps_other_acts(old self) and identical(@best, old @best)

  @start(@act, @show().night % last_night + 1)
}

// A night that's played again counts only its best result.
pub fn Season.raise_curtain(edit self) {
  spec played = (old @show().act, old @show().night)
  claim @act == old @act and @show().phase == :over and @keeps_other_acts(old self)
  claim @best.get(played) == max((old @best).get(played) else 0, roses_for(@show()))
  claim every other: (Act, Night) {
    other == played or @best.get(other) == (old @best).get(other)
  }

  @shows[Int(@act)].raise_curtain()
  billing = (@act, @show().night)
  @best[billing] = max(@best.get(billing) else 0, roses_for(@show()))
}

pub fn Season.roses(self) -> Int { @best.values().sum() }

// Only the show that's now on stage may have changed.
spec fn Season.keeps_other_acts(self, earlier: Season) -> Bool {
  every act: Act {
    act == @act or identical(@show_in(act), earlier.show_in(act))
  }
}
