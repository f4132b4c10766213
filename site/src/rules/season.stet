// Everything that's saved: a show for each act, and what each spent night won. This file has the
// rules that every change keeps, and the everyday changes. Each part in season/ has one subject.
import json { Json }
import ./acts { Act }
import ./deal { Night, last_night }
import ./laurels { Honors, laurel_target, wins_laurel }
import ./masks { Mask }
import ./notes { Notes, Peek }
import ./playbill { Listing }
import ./roses { roses_for }
import ./show { Move, Show }

part season/giving_up, season/honors, season/next_night, season/reading, season/spending

type RoseCount = Int where 0 <= it <= 3

// Everything that the page's controls can ask for, apart from giving up a playing.
pub type Change = play(Move) | raise_curtain | start_next_night | choose(Act)

// What the player sees of an act. A night's practice can have the very show that its first playing
// had.
pub data Playing { show: Show, is_practice: Bool }

pub type Season {
  act: Act,
  shows: [Show; 4],
  // Each night whose first playing has ended, and the roses that it won.
  spent: Map<(Act, Night), RoseCount> = Map(),
  // For each act, whether the last curtain went up on practice. `spent` can't tell by then.
  ended_as_practice: [Bool; 4] = [false; 4],
  // The number of peeks that each first playing was won with.
  records: Map<(Act, Night), Int> = Map(),
  // For each act, whether a laurel was at stake when the last curtain went up. None was in an old
  // save, and `records` can't tell that from a loss.
  ended_for_laurel: [Bool; 4] = [false; 4],
  // For each act, the number of peeks in which a friend won its current night.
  to_beat: [Int?; 4] = [none; 4],
}
  // What a season can hold:
  //
  // Each act's slot holds a show of that act.
  claim every act in Act.all { @shows[Int(act)].act == act }
  // Only a night that was won has a record, and its peeks came out of the purse.
  claim every billing, peeks in @records {
    (@spent.get(billing) else 0) > 0 and 0 <= peeks <= billing.0.purse
  }
  // A score to beat fits the purse too.
  claim every act in Act.all {
    if @to_beat[Int(act)] is some(peeks) { 0 <= peeks <= act.purse }
  }

  // How an act's night can change:
  //
  // Nothing that's done in one act changes another's night.
  claim every pub method { @keeps_other_acts(old self) }
  // Apart from a link or starting over, nothing replaces a night until it's over.
  claim every pub method except [open, start_over] {
    every act: Act { is_sequel(@show_in(act), (old self).show_in(act)) }
  }
  // Apart from a link, nothing changes a score to beat, and it goes when its night does.
  claim every pub method except [open] {
    every act: Act {
      is_same_night = @show_in(act).night == (old self).show_in(act).night
      @to_beat_in(act) == if is_same_night { (old self).to_beat_in(act) } else { none }
    }
  }

  // When a night is spent:
  //
  // Nobody sees a night's answer, or leaves or starts over with what its peeks showed, without
  // spending it.
  claim every pub method {
    every act: Act {
      was = (old self).show_in(act)
      not gives_away(@show_in(act), was) or @spent.has((act, was.night))
    }
  }
  // A night is practice just if it was spent when it was dealt, and stays so until it's replaced
  // or started over.
  claim every pub method except [start_over] {
    every act: Act {
      night = @show_in(act).night
      @is_practice_in(act)
        == if night == (old self).show_in(act).night {
          (old self).is_practice_in(act)
        } else {
          (old @spent).has((act, night))
        }
    }
  }

  // What a night has won:
  //
  // A record is only ever set by winning a night that wasn't spent, and is that win's peeks.
  claim every pub method {
    every act: Act, night: Night {
      show = @show_in(act)
      is_first_win =
        show.night == night and show.is_triumph() and not (old @spent).has((act, night))
      @records.get((act, night)) == (old @records).get((act, night))
        or (is_first_win and @records.get((act, night)) == show.peeks.size)
    }
  }
  // Once a night is spent, nothing raises or lowers its roses.
  claim every pub method {
    every billing, roses in old @spent { @spent.get(billing) == roses }
  }
  // Nor does anything change its record or its laurel.
  claim every pub method {
    every act: Act, night: Night {
      not (old @spent).has((act, night)) or @honors(act, night) == (old self).honors(act, night)
    }
  }

pub fn Season.new() -> Season {
  claim result.act == :rehearsal and result.roses() == 0 and result.spent.size == 0
  claim result.records.size == 0
  claim every act: Act { result.show_in(act).night == 1 }

  shows = [Show(:rehearsal, 1), Show(:matinee, 1), Show(:premiere, 1), Show(:gala, 1)]
  Season { act: :rehearsal, shows }
}

// The show that's on stage.
pub fn Season.show(self) -> read Show { @shows[Int(@act)] }

pub fn Season.show_in(self, act: Act) -> read Show { @shows[Int(act)] }

pub fn Season.to_beat_in(self, act: Act) -> Int? { @to_beat[Int(act)] }

pub fn Season.playing(self) -> Playing {
  Playing { show: @show(), is_practice: @is_practice_in(@act) }
}

// `seen` is what the player was looking at, which another tab may have changed since.
// Returns the mask at the tear, if the change paid for a peek.
pub fn Season.apply(edit self, seen: Playing, change: Change) -> Mask? {
  // Whatever is asked, a show that the player wasn't looking at is left alone.
  claim every act: Act {
    (old self).show_in(act) == seen.show or identical(@show_in(act), (old self).show_in(act))
  }

  spec is_up_to_date =
    old @show() == seen.show and (old self).is_practice_in(old @act) == seen.is_practice
  claim is_up_to_date or change is :choose(_) or identical(self, old self)
  claim change is :raise_curtain or @keeps_honors(old self)

  // Refusing everything would satisfy those, so this says that what's asked for is done. It leaves
  // a score to beat no way to change a show, a rose or a record.
  spec was = old @show()
  claim match change {
    :choose(act) => identical(self, Season { ..old self, act })
    _ if not is_up_to_date => result is none
    :play(move) => identical(@show(), after(was, move))
    :raise_curtain => identical(@show(), raised(was))
      and @show().phase == :over
      and @show().continues(was)
      and @show().cue == was.cue
      and @spends_only(was, roses_for(@show()), record_for(@show()), old self)
      and @is_for_laurel() == (old self).is_for_laurel()
    :start_next_night => was.phase != :over
      or (identical(@show(), Show(was.act, @show().night)) and (old self).leads_to(@show().night))
  }

  claim if result is some(mask) {
    @show().peeks == (old self).show().peeks + [Peek { pulls: (old self).show().cue, mask }]
  }

  if @playing() != seen and change is not :choose(_) { return none }
  match change {
    :play(move) => return @play(move)
    :raise_curtain => @raise_curtain()
    :start_next_night => @start_next_night()
    :choose(act) => @choose(act)
  }

  none
}

fn Season.play(edit self, move: Move) -> Mask? {
  claim @act == old @act and @show().continues(old @show())
  claim @keeps_other_acts(old self) and @keeps_honors(old self)

  @shows[Int(@act)].play(move)
}

fn Season.choose(edit self, act: Act) {
  claim @show().act == act
  claim identical(self, Season { ..old self, act })

  @act = act
}

fn Season.start(edit self, act: Act, night: Night) {
  claim @show().act == act and identical(@show(), Show(act, night))
  claim @keeps_other_acts(old self) and @keeps_honors(old self)

  @act = act
  @shows[Int(act)] = Show(act, night)
  @to_beat[Int(act)] = none
}

// Only the show that's now on stage may have changed, or its score to beat.
spec fn Season.keeps_other_acts(self, earlier: Season) -> Bool {
  every act: Act {
    act == @act
      or (identical(@show_in(act), earlier.show_in(act))
        and @to_beat_in(act) == earlier.to_beat_in(act))
  }
}

// The night carries on with the same ropes, or else it was over, and another has been dealt.
spec fn is_sequel(now: Show, was: Show) -> Bool {
  now.continues(was)
    or (was.phase == :over and now.night != was.night and identical(now, Show(was.act, now.night)))
}

spec fn after(show: Show, move: Move) -> Show {
  var played = copy show
  _ = played.play(move)
  played
}

spec fn raised(show: Show) -> Show {
  var ended = copy show
  ended.raise_curtain()
  ended
}
