// What the spent nights have won, in all and as the playbill lists them.
part of season

// What a night's first playing won, once the night is spent.
pub fn Season.honors(self, act: Act, night: Night) -> Honors? {
  claim (result is none) == not @spent.has((act, night))
  claim if result is some(honors) {
    honors.roses == @spent.get((act, night))
      and honors.record == @records.get((act, night))
      and honors.has_laurel == wins_laurel(act, honors.roses, honors.record)
  }

  roses = try @spent.get((act, night))
  record = @records.get((act, night))
  Honors { roses, record, has_laurel: wins_laurel(act, roses, record) }
}

pub fn Season.roses(self) -> Int { @spent.values().sum() }

pub fn Season.laurels(self) -> Int {
  @records.count((billing, _) => @honors(billing.0, billing.1)?.has_laurel == true)
}

// What the night that's on stage adds to the total.
pub fn Season.tonights_roses(self) -> Int { @spent.get((@act, @show().night)) else 0 }

// Every night of the act on stage, in order.
pub fn Season.listings(self) -> List<Listing> {
  claim result.size == 1001
  claim every at in 0..1001 {
    result[at] == Listing { night: at + 1, honors: @honors(@act, at + 1) }
  }

  List.filled_by(last_night, at => Listing { night: at + 1, honors: @honors(@act, at + 1) })
}

// Two seasons that have won the same have the same playbill, whatever their ropes do.
pub proof fn playbill_keeps_the_secret(a: Season, b: Season) {
  require a.act == b.act and a.keeps_honors(b)
  claim a.listings() == b.listings()
}
