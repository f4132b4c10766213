// The audience throws a rose for each of three feats.
import ./show { Show }

pub type Feat = row | thrift | flair

pub fn Feat.is_earned(self, show: Show) -> Bool {
  claim if result { show.is_triumph() }
  claim if self == :flair and show.cue.size > show.act.pulls { not result }
  claim if self == :flair and show.act != :rehearsal and show.prompter != :unasked { not result }

  show.is_triumph() and match self {
    :row => true
    :thrift => show.peeks.size <= show.act.par
    :flair =>
      show.cue.size <= show.act.pulls and (show.act.is_tutorial() or show.prompter == :unasked)
  }
}

pub fn roses_for(show: Show) -> Int {
  claim if show.is_triumph() { 1 <= result <= 3 } else { result == 0 }

  Feat.all.count(feat => feat.is_earned(show))
}
