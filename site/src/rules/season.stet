// Everything that's saved: a show for each act, and the roses won so far.
import json { Json }
import ./acts { Act }
import ./deal { Night, last_night }
import ./roses { roses_for }
import ./show { Show }

type RoseCount = Int where 0 <= it <= 3

pub type Season { act: Act, shows: [Show; 4], best: Map<(Act, Night), RoseCount> = Map() }

pub Season is Json

pub fn Season.new() -> Season {
  shows = [Show(:rehearsal, 1), Show(:matinee, 1), Show(:premiere, 1), Show(:gala, 1)]
  Season { act: :rehearsal, shows }
}

// The show that's on stage.
pub fn Season.show(self) -> edit Show { @shows[Int(@act)] }

pub fn Season.show_in(self, act: Act) -> read Show { @shows[Int(act)] }

pub fn Season.choose(edit self, act: Act) { @act = act }

pub fn Season.start(edit self, act: Act, night: Night) {
  @act = act
  @shows[Int(act)] = Show(act, night)
}

pub fn Season.start_next_night(edit self) { @start(@act, @show().night % last_night + 1) }

// A night that's played again counts only its best result.
pub fn Season.raise_curtain(edit self) {
  @show().raise_curtain()
  billing = (@act, @show().night)
  @best[billing] = max(@best.get(billing) else 0, roses_for(@show()))
}

pub fn Season.roses(self) -> Int { @best.values().sum() }
