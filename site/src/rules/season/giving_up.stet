// The two ways to give up a playing: following a link, and starting over.
part of season

// Puts a link's night on stage, unless that would lose an unfinished one other than `giving_up`, or
// spend one when it may not. `score` is the link's score to beat.
pub fn Season.open(
  edit self,
  act: Act,
  night: Night,
  giving_up: Night?,
  may_spend: Bool,
  score: Int? = none,
) {
  spec current = (old self).show_in(act)
  spec has_score = score is some(peeks) and 0 <= peeks <= act.purse
  spec would_spend = (old self).would_spend(act)
  claim if current.night == night {
    identical(self, Season { ..old self, act, to_beat: @to_beat })
      and @to_beat_in(act) == if has_score { score } else { (old self).to_beat_in(act) }
  } else if (current.is_unfinished() and giving_up != current.night)
      or (would_spend and not may_spend) {
    identical(self, old self)
  } else {
    @act == act
      and identical(@show(), Show(act, night))
      and @to_beat_in(act) == if has_score { score } else { none }
  }

  claim if would_spend and @show_in(act).night != current.night {
    @spends_only(current, 0, none, old self)
  } else {
    @keeps_honors(old self)
  }

  // Until its curtain is up, nothing that the player has made in a night goes without their word.
  claim if current.phase != :over and giving_up != current.night {
    now = @show_in(act)
    now.cue == current.cue and now.peeks == current.peeks and now.notes == current.notes
  }

  leaving = @show_in(act).night
  if leaving != night {
    if @show_in(act).is_unfinished() and giving_up != leaving { return }
    if @giving_up_spends(act) and not may_spend { return }
    @give_up(act)
    @start(act, night)
  }

  @choose(act)
  if score is some(peeks) and 0 <= peeks <= act.purse { @to_beat[Int(act)] = peeks }
}

// Puts the night that's on stage back as it was dealt, if it has been begun and is still what the
// player has `seen`. A peek can't be unseen, so this spends a night just when giving it up would.
pub fn Season.start_over(edit self, seen: Playing) {
  spec was = old @show()
  spec was_practice = (old self).is_practice_in(old @act)
  spec was_spent = (old @spent).has((was.act, was.night))
  spec goes_ahead = was == seen.show
    and was_practice == seen.is_practice
    and (was.phase != :opening or was.notes != Notes {})
  spec would_spend = (old self).would_spend(old @act)
  claim if goes_ahead {
    @show().restarts(was) and @is_practice_in(@act) == (was_spent or would_spend)
  } else {
    identical(self, old self)
  }

  claim identical(self, Season { ..old self, shows: @shows, spent: @spent })
  claim every act: Act {
    act == @act or @is_practice_in(act) == (old self).is_practice_in(act)
  }

  claim if goes_ahead and would_spend {
    @spends_only(was, 0, none, old self)
  } else {
    @keeps_honors(old self)
  }

  // Nobody gets a coin back partway through a night, and still plays it for roses.
  claim was.phase == :over or @show().coins == was.coins or @is_practice_in(@act)

  if @playing() != seen { return }
  if not @show().is_unfinished() and @show().phase != :over { return }
  @give_up(@act)
  @shows[Int(@act)] = @show().as_dealt()
}

fn Season.give_up(edit self, act: Act) {
  if @giving_up_spends(act) { @spent[(act, @show_in(act).night)] = 0 }
}

// Whether giving up the act's night would end its chance of roses.
pub fn Season.giving_up_spends(self, act: Act) -> Bool {
  claim result == @would_spend(act)

  show = @show_in(act)
  show.is_unfinished() and not show.peeks.is_empty() and not @is_practice_in(act)
}

// The act's night is in its first playing, and a peek has been paid for.
spec fn Season.would_spend(self, act: Act) -> Bool {
  show = @show_in(act)
  show.phase != :over and show.peeks.size > 0 and not @spent.has((act, show.night))
}
