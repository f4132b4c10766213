// Every control, link and answer leaves the page with the season that the rules give. Each test
// starts with roses, records and laurels won, and a night under way with a score to beat in every
// act, so that there's something to lose.
import json
import random
import test_tabs { BrowserTab, css, role, wait }
import ./playing { open_page, text, wait_for_ending }
import ./rules/acts { Act }
import ./rules/deal { Night, deal }
import ./rules/notes { Thread }
import ./rules/ropes { Rope }
import ./rules/season { Change, Season, read_save }
import ./rules/steps { ask, play }
import ./saves { fetch_save, store_save }

with test_tabs

// Night 2 is spent in every act, so it's practice, and “Next night” skips it from night 1.
table Date | night: Night {
  first    | 1
  spent    | 2
  ordinary | 77
  last     | 1001
}

type Progress = dealt | pulled | peeked | noted | won | lost
type Answer = yes | no | escape

type Step =
  | pull(Rope)
  | spare_rope
  | take_back
  | spare_undo
  | rehang
  | peek
  | chain_on
  | tie
  | cut
  | tie_the_rest
  | prompter
  | keys
  | raise_curtain(Answer)
  | start_over(Answer)
  | next_night
  | next_act
  | choose(Act)
  | link(act: Act, date: Date, score: Int?, answer: Answer)
  | press_night(Answer)
  | enter_night(Date)
  | broken_link
  | reload
  | look_around

fn stage(edit season: Season, act: Act, night: Night, progress: Progress) {
  season.open(act, night, none, false, 10 + Int(act))
  puzzle = deal(act, night)
  match progress {
    :dealt => {}
    :pulled | :lost => play(edit season, [:chain([:sun])])
    :peeked => play(edit season, [:chain([:sun]), :peek, :chain([:moon, :star])])
    :noted | :won => play(edit season, [:chain(puzzle.solution)])
  }

  // All that's missing is Sun's last thread.
  if progress == :noted {
    for rope in Rope.all {
      for from in 0..7 {
        play(edit season, [
          :tie(Thread { rope, from, to: puzzle.rigging.shuffle(rope).target(from) }),
        ])
      }
    }

    play(edit season, [:cut(:sun, 6)])
  }

  if progress is :won | :lost { ask(edit season, :raise_curtain) }
}

fn busy_season(act: Act, date: Date, progress: Progress) -> Season {
  var season = Season()
  for other in Act.all {
    stage(edit season, other, Date.spent.night, :won)
    if other != act { stage(edit season, other, 40 + Int(other), :peeked) }
  }

  ask(edit season, :choose(act))
  ask(edit season, :start_next_night)
  stage(edit season, act, date.night, progress)
  expect season.roses() >= 12 and season.laurels() >= 3 and season.show().night == date.night
  season
}

fn reply(tab: BrowserTab, answer: Answer, yes: Str, no: Str) -> Bool {
  match answer {
    :yes => tab.click(yes)
    :no => tab.click(no)
    :escape => tab.press("escape")
  }

  answer == :yes
}

fn click(tab: BrowserTab, target: Str, edit season: Season, change: Change) {
  tab.click(target)
  ask(edit season, change)
}

// Answers the question that a link or the playbill asks, if it should be asking one.
fn go_to(
  tab: BrowserTab,
  edit season: Season,
  act: Act,
  night: Night,
  score: Int?,
  answer: Answer,
) {
  mine = copy season.show_in(act)
  if mine.night == night or not mine.is_unfinished() or reply(tab, answer, "Play it", "Keep mine") {
    season.open(act, night, mine.night, true, score)
  }
}

// Takes the step both in the page and by the rules, if the page should be offering it.
fn take_step(tab: BrowserTab, edit season: Season, step: Step) {
  show = copy season.show()
  is_over = show.phase == :over
  has_pulls = not is_over and not show.cue.is_empty()
  if is_over { wait_for_ending() }
  match step {
    :pull(rope) => if is_over or show.can_pull() {
      click(tab, "Pull {rope.label}", edit season, :play(:chain([rope])))
    }
    :spare_rope => if show.can_pull() {
      click(tab, "Try Star", edit season, :play(:chain([:star])))
    }
    :take_back => if has_pulls {
      click(tab, role(:button, "Take back a pull"), edit season, :play(:take_back))
    }
    :spare_undo => if has_pulls { click(tab, "Undo", edit season, :play(:take_back)) }
    :rehang => if has_pulls {
      click(tab, role(:button, "Take back all pulls"), edit season, :play(:rehang))
    }
    :peek => if show.peek_refusal() is none { click(tab, "Peek", edit season, :play(:peek)) }
    :chain_on => if show.peeks.last() is some(peek) and show.can_chain(peek.pulls) {
      click(tab, css(".peeks li:first-child button"), edit season, :play(:chain(peek.pulls)))
    }
    :tie => if not is_over {
      for end in ["Moon from peg 1", "Moon to peg 3"] { tab.press_in(end, "enter") }
      play(edit season, [:tie(Thread { rope: :moon, from: 0, to: 2 })])
    }
    :cut => if not is_over and show.notes.sketch(:moon).target(0) is not none {
      tab.press_in("Moon from peg 1", "enter")
      click(tab, "Cut Moon's thread", edit season, :play(:cut(:moon, 0)))
    }
    :tie_the_rest => if show.forced_finish(:sun) is not none {
      click(tab, "Tie the rest of Sun", edit season, :play(:tie_the_rest(:sun)))
    }
    :prompter => if not is_over {
      click(tab, css("aside button"), edit season, :play(:toggle_prompter))
    }
    :keys => {
      for key in ["x", "3", "2", "1", "backspace", "p"] {
        tab.press_in(css("[aria-selected=true]"), key)
      }

      play(edit season, [:rehang, :chain([:star, :moon]), :peek])
    }
    :raise_curtain(answer) => if show.phase == :backstage {
      tab.click("Raise the curtain")
      if show.expected_matches() == 7 or reply(tab, answer, "Raise it anyway", "Not yet") {
        ask(edit season, :raise_curtain)
      }
    }
    :start_over(answer) => if is_over or show.is_unfinished() {
      tab.click("Start over")
      if is_over or reply(tab, answer, "Yes, start over", "Keep mine") {
        season.start_over(season.playing())
      }
    }
    :next_night => if is_over { click(tab, "Next night", edit season, :start_next_night) }
    :next_act => if show.is_triumph() and Act.all.get(Int(show.act) + 1) is some(next) {
      click(tab, "On to the {next.title}", edit season, :choose(next))
    }
    :choose(act) => click(tab, role(:tab, "{act.numeral} {act.title}"), edit season, :choose(act))
    :link(act, date, score, answer) => {
      beat = score.map(peeks => "&beat={peeks}") else ""
      tab.visit("/?act={act.name}&night={date.night}{beat}")
      go_to(tab, edit season, act, date.night, score, answer)
    }
    :press_night(answer) => {
      tab.click(role(:button, "Playbill"))
      tab.click(css(".nights li:first-child button"))
      go_to(tab, edit season, show.act, (show.night - 1) / 50 * 50 + 1, none, answer)
    }
    :enter_night(date) => {
      tab.click(role(:button, "Playbill"))
      tab.type("Go to night", "{date.night}")
      tab.click("Go")
      go_to(tab, edit season, show.act, date.night, none, :yes)
    }
    :broken_link => tab.visit("/?act=gala&night=1002")
    :reload => tab.reload()
    :look_around => {
      for control in [role(:button, "How to play"), "To the stage"] { tab.click(control) }
      for control in [role(:button, "Playbill"), "Page 21", "Go", "Close the playbill"] {
        tab.click(control)
      }

      for _ in 0..2 { tab.click(role(:button, "Mute")) }
      if is_over {
        for control in ["Watch the answer", "Challenge a friend"] { tab.click(control) }
      }

      wait(10s)
    }
  }
}

fn expect_season(tab: BrowserTab, season: Season) {
  expect read_save(fetch_save(tab)) == season
  show = season.show()
  night = "Night {show.night}{if season.is_practice_in(show.act) { " · practice" } else { "" }}"
  score = season.to_beat_in(show.act).map(peeks => " | To beat: {peeks} peeks") else ""
  honors = "{season.roses()} roses | {season.laurels()} laurels"
  expect text(tab, "[aria-selected=true], #night, #to-beat, #roses, #laurels")
    == "{show.act.numeral} {show.act.title} | {night}{score} | {honors}"
}

fn open_with(season: Season) -> BrowserTab {
  tab = open_page("/")

  // The spare ropes show only in a narrow window.
  tab.resize(700, 900)
  store_save(tab, json.encode(season))
  tab
}

// The links are for `date`, in this act and in the next.
fn steps_to_try(act: Act, date: Date) -> List<Step> {
  var steps: List<Step> = [
    :spare_rope, :take_back, :spare_undo, :rehang, :peek, :chain_on, :tie, :cut, :tie_the_rest,
    :prompter, :keys, :next_night, :next_act, :broken_link, :reload, :look_around,
    :press_night(:yes), :press_night(:no), :enter_night(date), :link(act, date, 5, :yes),
  ]
  for rope in Rope.all { steps.push(:pull(rope)) }
  for other in Act.all { steps.push(:choose(other)) }
  for answer in Answer.all {
    steps.push(:raise_curtain(answer))
    steps.push(:start_over(answer))
    steps.push(:link(act, date, none, answer))
    steps.push(:link(Act.all[(Int(act) + 1) % 4], date, 7, answer))
  }

  steps
}

test "each control, link and answer does just what the rules say, at every point of a night" {
  set_time_limit(5m)
  (date, progress) = (Date.all[each(0..4)], Progress.all[each(0..6)])

  // Every act meets every date, and every point of a night.
  act = Act.all[(Int(date) + Int(progress)) % 4]
  start = busy_season(act, date, progress)
  tab = open_with(start)
  for step in steps_to_try(act, :ordinary) {
    var season = copy start
    store_save(tab, json.encode(season))
    take_step(tab, edit season, step)
    expect_season(tab, season)
  }
}

// Stet would generate 200 lists of steps, which take ten minutes in a page.
test "so does a long run of them, in a random order" {
  set_time_limit(5m)
  act = Act.all[each(0..4)]
  var season = busy_season(act, :last, :peeked), rng = random.new(Int(act))
  tab = open_with(season)
  for _ in 0..80 {
    steps = steps_to_try(season.show().act, Date.all[rng.below(4)])
    take_step(tab, edit season, steps[rng.below(steps.size)])
    expect_season(tab, season)
  }
}
