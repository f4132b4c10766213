// What the page shows of the season, and what each control does to it.
import ./effects
import ./orchestra
import ./questions
import ./rules/acts { Act }
import ./rules/advice { Advice, advise }
import ./rules/deal { Night }
import ./rules/laurels { Honors, laurel_target }
import ./rules/masks { Mask }
import ./rules/notes { Thread }
import ./rules/playbill { Listing }
import ./rules/ropes { Rope }
import ./rules/season { Change, Playing }
import ./rules/show { Move, Show }
import ./rules/shuffle { Peg, peg_count }
import ./saving

live on_stage = saving.season.playing()

pub live show = @on_stage.show
pub live is_practice = @on_stage.is_practice
pub live roses = saving.season.roses()
pub live tonights_roses = saving.season.tonights_roses()
pub live laurels = saving.season.laurels()
pub live tonights_honors: Honors? = saving.season.honors(@show.act, @show.night)
pub live to_beat = saving.season.to_beat_in(@show.act)

// The most peeks that win tonight's laurel, if there's one at stake.
pub live tonights_target = if saving.season.is_for_laurel() {
  laurel_target(@show.act)
} else {
  none
}

pub live advice: Advice? = if @show.prompter == :speaking and @show.phase != :over {
  advise(@show)
} else {
  none
}

pub live prompted_step = @advice?.next_step(@show.cue)

pub fn pull(rope: Rope) {
  if @show.phase == :over { effects.pull_in_sight(@show, rope) } else { chain([rope]) }
}

pub fn chain(pulls: [Rope]) {
  if not @show.can_chain(pulls) { return }
  _ = play(:chain(pulls))
  effects.pull_behind_curtain(pulls)
}

pub fn take_back() { _ = play(:take_back) }

pub fn rehang() { _ = play(:rehang) }

pub fn peek() {
  if play(:peek) is some(mask) { effects.light_tear(mask) }
}

pub fn tie(thread: Thread) { _ = play(:tie(thread)) }

pub fn cut(rope: Rope, from: Peg) { _ = play(:cut(rope, from)) }

pub fn tie_the_rest(rope: Rope) { _ = play(:tie_the_rest(rope)) }

pub fn toggle_prompter() { _ = play(:toggle_prompter) }

pub action raise_curtain() {
  skip if running

  asked_about = copy @on_stage
  expected = @show.expected_matches()
  if expected < peg_count and not await questions.confirm_raising(expected) { return }
  effects.clear_stage()
  _ = carry_out(asked_about, :raise_curtain)
  if @show.phase == :over { orchestra.finale(@show.is_triumph()) }
}

pub fn start_next_night() {
  effects.clear_stage()
  _ = carry_out(@on_stage, :start_next_night)
}

pub action offer_to_start_over() {
  skip if running

  asked_about = copy @on_stage
  if asked_about.show.is_unfinished() {
    is_sure = await questions.confirm_starting_over(@show.night, giving_up_spends(@show.act))
    if not is_sure { return }
  }

  start_over(asked_about)
}

fn start_over(seen: Playing) {
  effects.clear_stage()
  saving.change(it => it.start_over(seen))
}

pub fn choose(act: Act) {
  effects.clear_stage()
  _ = carry_out(@on_stage, :choose(act))
}

pub fn open(
  act: Act,
  night: Night,
  giving_up: Night? = none,
  may_spend: Bool = false,
  score: Int? = none,
) {
  effects.clear_stage()
  saving.change(it => it.open(act, night, giving_up, may_spend, score))
}

pub fn show_in(act: Act) -> Show { saving.season.show_in(act) }

pub fn listings() -> List<Listing> { saving.season.listings() }

pub fn giving_up_spends(act: Act) -> Bool { saving.season.giving_up_spends(act) }

fn play(move: Move) -> Mask? { carry_out(@on_stage, :play(move)) }

// The claims in app.stet rule out any way to change the season but this, `open` and `start_over`.
fn carry_out(seen: Playing, change: Change) -> Mask? { saving.change(it => it.apply(seen, change)) }
