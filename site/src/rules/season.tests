import json
import ./deal { deal }
import ./notes { Thread }
import ./show { Phase }
import ./steps { ask, different_pulls, play }

// With only a few nights, generated steps often come back to one.
type FewNights = Int where 1 <= it <= 3

// These reach a little past each end of every purse.
type Score = Int where -2 <= it <= 22

type Step =
  | pull
  | peek
  | tie
  | win
  | lose
  | next_night
  | start_over
  | choose(Act)
  | open(act: Act, night: FewNights, giving_up: FewNights?, may_spend: Bool, score: Score?)

type Steps = List<Step> where it.size <= 30

// Where the player is in each act, and every night that has been spent or won.
data Model {
  act: Act = :rehearsal,
  nights: [Int; 4] = [1; 4],
  phases: [Phase; 4] = [:opening; 4],
  has_work: [Bool; 4] = [false; 4],
  has_peeked: [Bool; 4] = [false; 4],
  peeks: [Int; 4] = [0; 4],
  is_practice: [Bool; 4] = [false; 4],
  to_beat: [Int?; 4] = [none; 4],
  spent: Set<(Act, Int)> = Set(),
  // The number of peeks that each win took.
  wins: Map<(Act, Int), Int> = Map(),
}

fn Model.follow(edit self, step: Step) {
  at = Int(@act)
  is_over = @phases[at] == :over
  match step {
    :pull | :peek | :tie => if not is_over {
      if step is not :tie { @phases[at] = :backstage }
      if step is :peek { @has_peeked[at] = true }
      if step is :peek { @peeks[at] = min(@peeks[at] + 1, @act.purse) }
      @has_work[at] = true
    }
    :win | :lose => {
      if step is :win and not @spent.has((@act, @nights[at])) {
        @wins[(@act, @nights[at])] = @peeks[at]
      }

      @spent.add((@act, @nights[at]))
      @has_peeked[at] = false
      @phases[at] = :over
      @has_work[at] = false
    }
    :next_night => if is_over {
      while @spent.has((@act, @nights[at])) { @nights[at] += 1 }
      @peeks[at] = 0
      @is_practice[at] = false
      @to_beat[at] = none
      @phases[at] = :opening
    }
    :start_over => {
      if @has_peeked[at] { @spent.add((@act, @nights[at])) }
      @has_peeked[at] = false
      @peeks[at] = 0
      @is_practice[at] = @spent.has((@act, @nights[at]))
      @phases[at] = :opening
      @has_work[at] = false
    }
    :choose(act) => @act = act
    :open(act, night, giving_up, may_spend, score) => {
      slot = Int(act)
      if @nights[slot] != night {
        if @has_work[slot] and giving_up != @nights[slot] { return }
        if @has_peeked[slot] and not @is_practice[slot] and not may_spend { return }
        if @has_peeked[slot] { @spent.add((act, @nights[slot])) }
        @has_peeked[slot] = false
        @peeks[slot] = 0
        @nights[slot] = night
        @is_practice[slot] = @spent.has((act, night))
        @phases[slot] = :opening
        @has_work[slot] = false
        @to_beat[slot] = none
      }

      if score is some(peeks) and peeks >= 0 and peeks <= [16, 16, 16, 20][slot] {
        @to_beat[slot] = peeks
      }

      @act = act
    }
  }
}

// Each of the model's wins is worth three roses.
fn Model.honors(self, act: Act, night: Int) -> Honors? {
  if not @spent.has((act, night)) { return none }
  peeks = @wins.get((act, night)) else return Honors { roses: 0, record: none, has_laurel: false }
  Honors { roses: 3, record: peeks, has_laurel: peeks <= [-1, 8, 8, 15][Int(act)] }
}

fn take_step(edit season: Season, step: Step) {
  match step {
    :pull => ask(edit season, :play(:chain([:sun])))
    :peek => {
      // These pulls differ from those of every earlier peek.
      pulls = different_pulls(season.show().peeks.size)
      play(edit season, [:rehang, :chain(pulls), :peek])
    }
    :tie => ask(edit season, :play(:tie(Thread { rope: :sun, from: 0, to: 0 })))
    :win | :lose => {
      answer = deal(season.show().act, season.show().night).solution
      ask(edit season, :play(:rehang))
      if step is :win { ask(edit season, :play(:chain(answer))) }
      ask(edit season, :raise_curtain)
    }
    :next_night => ask(edit season, :start_next_night)
    :start_over => season.start_over(season.playing())
    :choose(act) => ask(edit season, :choose(act))
    :open(act, night, giving_up, may_spend, score) =>
      season.open(act, night, giving_up, may_spend, score)
  }
}

fn compare_with_model(steps: [Step]) {
  var season = Season(), model = Model {}
  for step in steps {
    take_step(edit season, step)
    model.follow(step)
    expect read_save(json.encode(season)) == season
    expect season.show().act == model.act
    expect Act.all.map(act => Int(season.show_in(act).night)) == model.nights
    expect Act.all.map(act => season.show_in(act).phase) == model.phases
    expect Act.all.map(act => season.is_practice_in(act)) == model.is_practice
    expect Act.all.map(act => season.to_beat_in(act)) == model.to_beat
    expect season.roses() == 3 * model.wins.size
    var laurels = 0
    for act in Act.all {
      for night in 1..=40 {
        expect season.honors(act, night) == model.honors(act, night)
        if model.honors(act, night)?.has_laurel == true { laurels += 1 }
      }
    }

    expect season.laurels() == laurels
  }
}

test "a season that's saved after each step agrees with a plain model" (steps: Steps) {
  set_time_limit(5m)
  compare_with_model(steps)
}

test "a night that's left and dealt again agrees with the model, however it was played" {
  set_time_limit(5m)
  var steps = List<Step>()
  for _ in 0..2 {
    steps.push(each(Step.pull, Step.peek, Step.tie, Step.win, Step.lose))
    steps.extend([
      :open(:rehearsal, 2, 1, each(true, false), 5),
      :open(:rehearsal, 1, none, false, none),
    ])
  }

  compare_with_model(steps + [:win])
}

test "a night that's started over agrees with the model, however it was played" {
  set_time_limit(5m)
  var steps: List<Step> = [:open(:gala, 2, none, false, 5)]
  for _ in 0..2 {
    steps.extend([each(Step.pull, Step.peek, Step.tie, Step.win, Step.lose), :start_over])
  }

  compare_with_model(steps + [:win])
}

test "starting over gives the night as it was dealt, in every act" {
  act = Act.all[each(0..4)]
  var season = Season()
  take_step(edit season, :choose(act))
  ask(edit season, :play(:toggle_prompter))
  for step in [Step.tie, :peek, each(Step.pull, Step.win, Step.lose), :start_over] {
    take_step(edit season, step)
  }

  expect season.show() == Show(act, 1)
}

test "starting over keeps a save's puzzle, even if it isn't the night's deal" {
  saved = json.encode(Season()).replace(`"night":1,`, `"night":9,`)
  var season = read_save(saved) else panic("the save wasn't read")
  for step in [Step.pull, :start_over] { take_step(edit season, step) }
  expect season == read_save(saved) and season.show() != Show(:rehearsal, 9)
}

test "a win's record and laurel agree with the model, and practice can't better them" {
  (act, peeks) = (Act.all[each(0..4)], each(0, 8, 9, 11))
  first_playing = [Step.choose(act)] + List.filled(peeks, Step.peek) + [Step.win]
  compare_with_model(first_playing + [:next_night, :open(act, 1, none, false, 3), :win])
}

test "a save can't have a record that no first playing could have set" {
  var season = Season()
  for step in [Step.lose, :next_night, :peek, :win] { take_step(edit season, step) }
  saved = json.encode(season)
  honest = `"records":[[["rehearsal",2],1]]`
  expect saved.contains(honest)
  for forged in ["1],1", "3],1", "2],17", "2],-1"] {
    expect read_save(saved.replace(honest, `"records":[[["rehearsal",` + forged + "]]")) is none
  }
}
