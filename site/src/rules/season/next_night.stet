// “Next night”, which skips the nights that are spent.
part of season

fn Season.start_next_night(edit self) {
  claim if old @show().phase == :over {
    @act == old @act and identical(@show(), Show(@act, (old self).next_night()))
  } else {
    identical(self, old self)
  }

  claim @keeps_other_acts(old self) and @keeps_honors(old self)

  if @show().phase == :over { @start(@act, @next_night()) }
}

fn Season.next_night(self) -> Night {
  claim @leads_to(result) and result != @show().night

  tonight = @show().night
  for night in tonight + 1..=last_night {
    invariant every passed: Night { not (tonight < passed < night) or @spent.has((@act, passed)) }

    if not @spent.has((@act, night)) { return night }
  }

  for night in 1..tonight {
    invariant every passed: Night { passed >= night or @spent.has((@act, passed)) }

    if not @spent.has((@act, night)) { return night }
  }

  tonight % last_night + 1
}

// `next` is the first night after tonight that isn't spent, going round from 1001 to 1. If there's
// none, it's the very next night.
spec fn Season.leads_to(self, next: Night) -> Bool {
  tonight = @show().night
  if every night: Night { night == tonight or @spent.has((@act, night)) } {
    return nights_ahead(tonight, next) == 1
  }

  not @spent.has((@act, next)) and every night: Night {
    nights_ahead(tonight, night) >= nights_ahead(tonight, next) or @spent.has((@act, night))
  }
}

// A night is a full round ahead of itself.
spec fn nights_ahead(from: Night, to: Night) -> Int {
  if to > from { to - from } else { to - from + 1001 }
}
