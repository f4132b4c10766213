// Everything that's saved: a show for each act, and what each spent night won.
import json { Json }
import ./acts { Act }
import ./deal { Night, last_night }
import ./laurels { Honors, laurel_target, wins_laurel }
import ./masks { Mask }
import ./notes { Notes, Peek }
import ./playbill { Listing }
import ./roses { roses_for }
import ./show { Move, Show }

type RoseCount = Int where 0 <= it <= 3

// Everything that the page's controls can ask for, apart from giving up a playing.
pub type Change = play(Move) | raise_curtain | start_next_night | choose(Act)

// What the player sees of an act. A night's practice can have the very show that its first playing
// had.
pub data Playing { show: Show, is_practice: Bool }

pub type Season {
  act: Act,
  shows: [Show; 4],
  // Each night whose first playing has ended, and the roses that it won.
  spent: Map<(Act, Night), RoseCount> = Map(),
  // For each act, whether the last curtain went up on practice. `spent` can't tell by then.
  ended_as_practice: [Bool; 4] = [false; 4],
  // The number of peeks that each first playing was won with.
  records: Map<(Act, Night), Int> = Map(),
  // For each act, whether a laurel was at stake when the last curtain went up. None was in an old
  // save, and `records` can't tell that from a loss.
  ended_for_laurel: [Bool; 4] = [false; 4],
  // For each act, the number of peeks in which a friend won its current night.
  to_beat: [Int?; 4] = [none; 4],
}
  // Each act's slot holds a show of that act.
  claim every act in Act.all { @shows[Int(act)].act == act }
  // Only a night that was won has a record, and its peeks came out of the purse.
  claim every billing, peeks in @records {
    (@spent.get(billing) else 0) > 0 and 0 <= peeks <= billing.0.purse
  }
  claim every act in Act.all {
    if @to_beat[Int(act)] is some(peeks) { 0 <= peeks <= act.purse }
  }
  // Apart from a link, nothing changes a score to beat, and it goes when its night does.
  claim every pub method except [open] {
    every act: Act {
      is_same_night = @show_in(act).night == (old self).show_in(act).night
      @to_beat_in(act) == if is_same_night { (old self).to_beat_in(act) } else { none }
    }
  }
  // Apart from a link or starting over, nothing replaces a night until it's over.
  claim every pub method except [open, start_over] {
    every act: Act { is_sequel(@show_in(act), (old self).show_in(act)) }
  }
  claim every pub method { @keeps_other_acts(old self) }
  // Once a night is spent, nothing raises or lowers its roses.
  claim every pub method {
    every billing, roses in old @spent { @spent.get(billing) == roses }
  }
  // Nor does anything change its record or its laurel.
  claim every pub method {
    every act: Act, night: Night {
      not (old @spent).has((act, night)) or @honors(act, night) == (old self).honors(act, night)
    }
  }
  // A record is only ever set by winning a night that wasn't spent, and is that win's peeks.
  claim every pub method {
    every act: Act, night: Night {
      show = @show_in(act)
      is_first_win =
        show.night == night and show.is_triumph() and not (old @spent).has((act, night))
      @records.get((act, night)) == (old @records).get((act, night))
        or (is_first_win and @records.get((act, night)) == show.peeks.size)
    }
  }
  // Nobody sees a night's answer, or leaves or starts over with what its peeks showed, without
  // spending it.
  claim every pub method {
    every act: Act {
      was = (old self).show_in(act)
      not gives_away(@show_in(act), was) or @spent.has((act, was.night))
    }
  }
  // A night is practice just if it was spent when it was dealt, and stays so until it's replaced
  // or started over.
  claim every pub method except [start_over] {
    every act: Act {
      night = @show_in(act).night
      @is_practice_in(act)
        == if night == (old self).show_in(act).night {
          (old self).is_practice_in(act)
        } else {
          (old @spent).has((act, night))
        }
    }
  }

pub Season is Json { spent as "best" }

// Every version has saved this field. A save without it is damaged, though a Season's own reader
// would take it to have no roses.
data SavedRoses is Json { best: Map<(Act, Night), RoseCount> }

pub fn read_save(text: Str) -> Season? {
  _ = try json.try_decode<SavedRoses>(text)
  json.try_decode<Season>(text)
}

pub fn Season.new() -> Season {
  claim result.act == :rehearsal and result.roses() == 0 and result.spent.size == 0
  claim result.records.size == 0
  claim every act: Act { result.show_in(act).night == 1 }

  shows = [Show(:rehearsal, 1), Show(:matinee, 1), Show(:premiere, 1), Show(:gala, 1)]
  Season { act: :rehearsal, shows }
}

// The show that's on stage.
pub fn Season.show(self) -> read Show { @shows[Int(@act)] }

pub fn Season.show_in(self, act: Act) -> read Show { @shows[Int(act)] }

pub fn Season.to_beat_in(self, act: Act) -> Int? { @to_beat[Int(act)] }

pub fn Season.is_practice_in(self, act: Act) -> Bool {
  show = @show_in(act)
  if show.phase == :over { @ended_as_practice[Int(act)] } else { @spent.has((act, show.night)) }
}

// Whether the night that's on stage can win a laurel, or could when its curtain went up.
pub fn Season.is_for_laurel(self) -> Bool {
  if @show().phase == :over { return @ended_for_laurel[Int(@act)] }
  laurel_target(@act) is not none and not @is_practice_in(@act)
}

pub fn Season.playing(self) -> Playing {
  Playing { show: @show(), is_practice: @is_practice_in(@act) }
}

// `seen` is what the player was looking at, which another tab may have changed since.
// Returns the mask at the tear, if the change paid for a peek.
pub fn Season.apply(edit self, seen: Playing, change: Change) -> Mask? {
  // Whatever is asked, a show that the player wasn't looking at is left alone.
  claim every act: Act {
    (old self).show_in(act) == seen.show or identical(@show_in(act), (old self).show_in(act))
  }

  spec is_up_to_date =
    old @show() == seen.show and (old self).is_practice_in(old @act) == seen.is_practice
  claim is_up_to_date or change is :choose(_) or identical(self, old self)
  claim change is :raise_curtain or @keeps_honors(old self)

  // Refusing everything would satisfy those, so this says that what's asked for is done. It leaves
  // a score to beat no way to change a show, a rose or a record.
  spec was = old @show()
  claim match change {
    :choose(act) => identical(self, Season { ..old self, act })
    _ if not is_up_to_date => result is none
    :play(move) => identical(@show(), after(was, move))
    :raise_curtain => identical(@show(), raised(was))
      and @show().phase == :over
      and @show().continues(was)
      and @show().cue == was.cue
      and @spends_only(was, roses_for(@show()), record_for(@show()), old self)
      and @is_for_laurel() == (old self).is_for_laurel()
    :start_next_night => was.phase != :over
      or (identical(@show(), Show(was.act, @show().night)) and (old self).leads_to(@show().night))
  }

  claim if result is some(mask) {
    @show().peeks == (old self).show().peeks + [Peek { pulls: (old self).show().cue, mask }]
  }

  if @playing() != seen and change is not :choose(_) { return none }
  match change {
    :play(move) => return @play(move)
    :raise_curtain => @raise_curtain()
    :start_next_night => @start_next_night()
    :choose(act) => @choose(act)
  }

  none
}

fn Season.play(edit self, move: Move) -> Mask? {
  claim @act == old @act and @show().continues(old @show())
  claim @keeps_other_acts(old self) and @keeps_honors(old self)

  @shows[Int(@act)].play(move)
}

fn Season.choose(edit self, act: Act) {
  claim @show().act == act
  claim identical(self, Season { ..old self, act })

  @act = act
}

// Puts a link's night on stage, unless that would lose an unfinished one other than `giving_up`, or
// spend one when it may not. `score` is the link's score to beat.
pub fn Season.open(
  edit self,
  act: Act,
  night: Night,
  giving_up: Night?,
  may_spend: Bool,
  score: Int? = none,
) {
  spec current = (old self).show_in(act)
  spec has_score = score is some(peeks) and 0 <= peeks <= act.purse
  spec would_spend =
    current.phase != :over and current.peeks.size > 0 and not (old @spent).has((act, current.night))
  claim if current.night == night {
    identical(self, Season { ..old self, act, to_beat: @to_beat })
      and @to_beat_in(act) == if has_score { score } else { (old self).to_beat_in(act) }
  } else if (current.is_unfinished() and giving_up != current.night)
      or (would_spend and not may_spend) {
    identical(self, old self)
  } else {
    @act == act
      and identical(@show(), Show(act, night))
      and @to_beat_in(act) == if has_score { score } else { none }
  }

  claim @keeps_other_acts(old self)
  claim if would_spend and @show_in(act).night != current.night {
    @spends_only(current, 0, none, old self)
  } else {
    @keeps_honors(old self)
  }

  // Until its curtain is up, nothing that the player has made in a night goes without their word.
  claim if current.phase != :over and giving_up != current.night {
    now = @show_in(act)
    now.cue == current.cue and now.peeks == current.peeks and now.notes == current.notes
  }

  leaving = @show_in(act).night
  if leaving != night {
    if @show_in(act).is_unfinished() and giving_up != leaving { return }
    if @giving_up_spends(act) {
      if not may_spend { return }
      @spent[(act, leaving)] = 0
    }

    @start(act, night)
  }

  @choose(act)
  if score is some(peeks) and 0 <= peeks <= act.purse { @to_beat[Int(act)] = peeks }
}

// Puts the night that's on stage back as it was dealt, if it has been begun and is still what the
// player has `seen`. A peek can't be unseen, so this spends a night just when giving it up would.
pub fn Season.start_over(edit self, seen: Playing) {
  spec was = old @show()
  spec was_practice = (old self).is_practice_in(old @act)
  spec was_spent = (old @spent).has((was.act, was.night))
  spec goes_ahead = was == seen.show
    and was_practice == seen.is_practice
    and (was.phase != :opening or was.notes != Notes {})
  spec would_spend = was.phase != :over and was.peeks.size > 0 and not was_spent
  claim if goes_ahead {
    @show().restarts(was) and @is_practice_in(@act) == (was_spent or would_spend)
  } else {
    identical(self, old self)
  }

  claim identical(self, Season { ..old self, shows: @shows, spent: @spent })
  claim every act: Act {
    act == @act or @is_practice_in(act) == (old self).is_practice_in(act)
  }

  claim if goes_ahead and would_spend {
    @spends_only(was, 0, none, old self)
  } else {
    @keeps_honors(old self)
  }

  // Nobody gets a coin back partway through a night, and still plays it for roses.
  claim was.phase == :over or @show().coins == was.coins or @is_practice_in(@act)

  if @playing() != seen { return }
  if not @show().is_unfinished() and @show().phase != :over { return }
  if @giving_up_spends(@act) { @spent[(@act, @show().night)] = 0 }
  @shows[Int(@act)] = @show().as_dealt()
}

// Whether giving up the act's night would end its chance of roses.
pub fn Season.giving_up_spends(self, act: Act) -> Bool {
  show = @show_in(act)
  show.is_unfinished() and not show.peeks.is_empty() and not @is_practice_in(act)
}

fn Season.start(edit self, act: Act, night: Night) {
  claim @show().act == act and identical(@show(), Show(act, night))
  claim @keeps_other_acts(old self) and @keeps_honors(old self)

  @act = act
  @shows[Int(act)] = Show(act, night)
  @to_beat[Int(act)] = none
}

fn Season.start_next_night(edit self) {
  claim if old @show().phase == :over {
    @act == old @act and identical(@show(), Show(@act, (old self).next_night()))
  } else {
    identical(self, old self)
  }

  claim @keeps_other_acts(old self) and @keeps_honors(old self)

  if @show().phase == :over { @start(@act, @next_night()) }
}

fn Season.next_night(self) -> Night {
  claim @leads_to(result) and result != @show().night

  tonight = @show().night
  for night in tonight + 1..=last_night {
    invariant every passed: Night { not (tonight < passed < night) or @spent.has((@act, passed)) }

    if not @spent.has((@act, night)) { return night }
  }

  for night in 1..tonight {
    invariant every passed: Night { passed >= night or @spent.has((@act, passed)) }

    if not @spent.has((@act, night)) { return night }
  }

  tonight % last_night + 1
}

fn Season.raise_curtain(edit self) {
  claim @act == old @act and @show().continues(old @show()) and @keeps_other_acts(old self)
  claim @show().phase == :over
  claim @spends_only(old @show(), roses_for(@show()), record_for(@show()), old self)

  @ended_as_practice[Int(@act)] = @is_practice_in(@act)
  @ended_for_laurel[Int(@act)] = @is_for_laurel()
  @shows[Int(@act)].raise_curtain()
  billing = (@act, @show().night)
  if @spent.has(billing) { return }
  @spent[billing] = roses_for(@show())
  if @show().is_triumph() { @records[billing] = @show().peeks.size }
}

pub fn Season.roses(self) -> Int { @spent.values().sum() }

pub fn Season.laurels(self) -> Int {
  @records.count((billing, _) => @honors(billing.0, billing.1)?.has_laurel == true)
}

// What a night's first playing won, once the night is spent.
pub fn Season.honors(self, act: Act, night: Night) -> Honors? {
  claim (result is none) == not @spent.has((act, night))
  claim if result is some(honors) {
    honors.roses == @spent.get((act, night))
      and honors.record == @records.get((act, night))
      and honors.has_laurel == wins_laurel(act, honors.roses, honors.record)
  }

  roses = try @spent.get((act, night))
  record = @records.get((act, night))
  Honors { roses, record, has_laurel: wins_laurel(act, roses, record) }
}

// Every night of the act on stage, in order.
pub fn Season.listings(self) -> List<Listing> {
  claim result.size == 1001
  claim every at in 0..1001 {
    result[at] == Listing { night: at + 1, honors: @honors(@act, at + 1) }
  }

  List.filled_by(last_night, at => Listing { night: at + 1, honors: @honors(@act, at + 1) })
}

// What the night that's on stage adds to the total.
pub fn Season.tonights_roses(self) -> Int { @spent.get((@act, @show().night)) else 0 }

// Two seasons that have won the same have the same playbill, whatever their ropes do.
pub proof fn playbill_keeps_the_secret(a: Season, b: Season) {
  require a.act == b.act and a.keeps_honors(b)
  claim a.listings() == b.listings()
}

// Only the show that's now on stage may have changed, or its score to beat.
spec fn Season.keeps_other_acts(self, earlier: Season) -> Bool {
  every act: Act {
    act == @act
      or (identical(@show_in(act), earlier.show_in(act))
        and @to_beat_in(act) == earlier.to_beat_in(act))
  }
}

// `next` is the first night after tonight that isn't spent, going round from 1001 to 1. If there's
// none, it's the very next night.
spec fn Season.leads_to(self, next: Night) -> Bool {
  tonight = @show().night
  if every night: Night { night == tonight or @spent.has((@act, night)) } {
    return nights_ahead(tonight, next) == 1
  }

  not @spent.has((@act, next)) and every night: Night {
    nights_ahead(tonight, night) >= nights_ahead(tonight, next) or @spent.has((@act, night))
  }
}

// A night is a full round ahead of itself.
spec fn nights_ahead(from: Night, to: Night) -> Int {
  if to > from { to - from } else { to - from + 1001 }
}

// No night's roses, record or laurel have changed.
spec fn Season.keeps_honors(self, earlier: Season) -> Bool {
  identical(@spent, earlier.spent) and identical(@records, earlier.records)
}

// The show's night is spent for these roses and this record, unless it already was. Every other is
// as it was.
spec fn Season.spends_only(self, show: Show, roses: Int, record: Int?, earlier: Season) -> Bool {
  played = (show.act, show.night)
  if earlier.spent.has(played) { return @keeps_honors(earlier) }
  @spent.get(played) == roses and @records.get(played) == record and every other: (Act, Night) {
    other == played
      or (@spent.get(other) == earlier.spent.get(other)
        and @records.get(other) == earlier.records.get(other))
  }
}

spec fn record_for(show: Show) -> Int? {
  if show.is_triumph() { show.peeks.size } else { none }
}

// The night carries on with the same ropes, or else it was over, and another has been dealt.
spec fn is_sequel(now: Show, was: Show) -> Bool {
  now.continues(was)
    or (was.phase == :over and now.night != was.night and identical(now, Show(was.act, now.night)))
}

// The curtain has just gone up, or else the night has been left or started over after a peek.
spec fn gives_away(now: Show, was: Show) -> Bool {
  is_raised = now.night == was.night and now.phase == :over
  was.phase != :over and (is_raised or (was.peeks.size > 0 and not now.continues(was)))
}

spec fn after(show: Show, move: Move) -> Show {
  var played = copy show
  _ = played.play(move)
  played
}

spec fn raised(show: Show) -> Show {
  var ended = copy show
  ended.raise_curtain()
  ended
}
