// Only a night's first playing counts. Once that has ended the night is *spent*, and any later
// playing is *practice*.
part of season

pub fn Season.is_practice_in(self, act: Act) -> Bool {
  show = @show_in(act)
  if show.phase == :over { @ended_as_practice[Int(act)] } else { @spent.has((act, show.night)) }
}

// Whether the night that's on stage can win a laurel, or could when its curtain went up.
pub fn Season.is_for_laurel(self) -> Bool {
  if @show().phase == :over { return @ended_for_laurel[Int(@act)] }
  laurel_target(@act) is not none and not @is_practice_in(@act)
}

fn Season.raise_curtain(edit self) {
  claim @act == old @act and @show().continues(old @show()) and @keeps_other_acts(old self)
  claim @show().phase == :over
  claim @spends_only(old @show(), roses_for(@show()), record_for(@show()), old self)

  @ended_as_practice[Int(@act)] = @is_practice_in(@act)
  @ended_for_laurel[Int(@act)] = @is_for_laurel()
  @shows[Int(@act)].raise_curtain()
  billing = (@act, @show().night)
  if @spent.has(billing) { return }
  @spent[billing] = roses_for(@show())
  if @show().is_triumph() { @records[billing] = @show().peeks.size }
}

// No night's roses, record or laurel have changed.
spec fn Season.keeps_honors(self, earlier: Season) -> Bool {
  identical(@spent, earlier.spent) and identical(@records, earlier.records)
}

// The show's night is spent for these roses and this record, unless it already was. Every other is
// as it was.
spec fn Season.spends_only(self, show: Show, roses: Int, record: Int?, earlier: Season) -> Bool {
  played = (show.act, show.night)
  if earlier.spent.has(played) { return @keeps_honors(earlier) }
  @spent.get(played) == roses and @records.get(played) == record and every other: (Act, Night) {
    other == played
      or (@spent.get(other) == earlier.spent.get(other)
        and @records.get(other) == earlier.records.get(other))
  }
}

spec fn record_for(show: Show) -> Int? {
  if show.is_triumph() { show.peeks.size } else { none }
}

// The curtain has just gone up, or else the night has been left or started over after a peek.
spec fn gives_away(now: Show, was: Show) -> Bool {
  is_raised = now.night == was.night and now.phase == :over
  was.phase != :over and (is_raised or (was.peeks.size > 0 and not now.continues(was)))
}
