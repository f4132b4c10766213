// The page's state, and everything that changes it.
import storage
import widgets/dialog
import widgets/toasts
import ./effects
import ./orchestra
import ./rules/acts { Act }
import ./rules/advice { Advice, advise }
import ./rules/deal { Night }
import ./rules/laurels { Honors, laurel_target }
import ./rules/masks { Mask }
import ./rules/notes { Thread }
import ./rules/playbill { Listing }
import ./rules/ropes { Rope }
import ./rules/season { Change, Playing, Season, read_save }
import ./rules/show { Move, Show }
import ./rules/shuffle { Peg, peg_count }

const save_key = "season"

live season =
  storage.slot(save_key, Season(), from_text: read_save, on.outside_change: effects.clear_stage())

live on_stage = @season.value.playing()

pub live show = @on_stage.show
pub live is_practice = @on_stage.is_practice
pub live roses = @season.value.roses()
pub live tonights_roses = @season.value.tonights_roses()
pub live laurels = @season.value.laurels()
pub live tonights_honors: Honors? = @season.value.honors(@show.act, @show.night)
pub live to_beat = @season.value.to_beat_in(@show.act)

// The most peeks that win tonight's laurel, if there's one at stake.
pub live tonights_target = if @season.value.is_for_laurel() {
  laurel_target(@show.act)
} else {
  none
}

pub live advice: Advice? = if @show.prompter == :speaking and @show.phase != :over {
  advise(@show)
} else {
  none
}

pub live prompted_step = @advice?.next_step(@show.cue)

// The unreadable save that the player has been told of.
var reported: Text? = none

task check_save_on_opening { report_unreadable_save() }

pub fn pull(rope: Rope) {
  if @show.phase == :over { effects.pull_in_sight(@show, rope) } else { chain([rope]) }
}

pub fn chain(pulls: [Rope]) {
  if not @show.can_chain(pulls) { return }
  _ = play(:chain(pulls))
  effects.pull_behind_curtain(pulls)
}

pub fn take_back() { _ = play(:take_back) }

pub fn rehang() { _ = play(:rehang) }

pub fn peek() {
  if play(:peek) is some(mask) { effects.light_tear(mask) }
}

pub fn tie(thread: Thread) { _ = play(:tie(thread)) }

pub fn cut(rope: Rope, from: Peg) { _ = play(:cut(rope, from)) }

pub fn tie_the_rest(rope: Rope) { _ = play(:tie_the_rest(rope)) }

pub fn toggle_prompter() { _ = play(:toggle_prompter) }

pub action raise_curtain() {
  skip if running

  asked_about = copy @on_stage
  expected = @show.expected_matches()
  if expected < peg_count {
    detail = "By your notes, {expected} of {peg_count} masks are in place. Right or wrong, this ends the night."
    is_sure = await dialog.confirm(
      "Raise the curtain?",
      detail: detail,
      accept: "Raise it anyway",
      decline: "Not yet",
    )
    if not is_sure { return }
  }

  effects.clear_stage()
  _ = save(asked_about, :raise_curtain)
  if @show.phase == :over { orchestra.finale(@show.is_triumph()) }
}

pub fn start_next_night() {
  effects.clear_stage()
  _ = save(@on_stage, :start_next_night)
}

pub action offer_to_start_over() {
  skip if running

  asked_about = copy @on_stage
  if asked_about.show.is_unfinished() {
    var detail = "You'd lose this night's pulls, peeks and threads."
    if giving_up_spends(@show.act) {
      detail += " You've paid for a peek, so it would become practice, and win no roses."
    }

    is_sure = await dialog.confirm(
      "Start night {@show.night} over?",
      detail: detail,
      accept: "Yes, start over",
      decline: "Keep mine",
    )
    if not is_sure { return }
  }

  start_over(asked_about)
}

fn start_over(seen: Playing) {
  effects.clear_stage()
  report_unreadable_save()
  @season.change(it => it.start_over(seen))
}

pub fn choose(act: Act) {
  effects.clear_stage()
  _ = save(@on_stage, :choose(act))
}

pub fn open(
  act: Act,
  night: Night,
  giving_up: Night? = none,
  may_spend: Bool = false,
  score: Int? = none,
) {
  effects.clear_stage()
  report_unreadable_save()
  @season.change(it => it.open(act, night, giving_up, may_spend, score))
}

pub fn show_in(act: Act) -> Show { @season.value.show_in(act) }

pub fn listings() -> List<Listing> { @season.value.listings() }

pub fn giving_up_spends(act: Act) -> Bool { @season.value.giving_up_spends(act) }

fn play(move: Move) -> Mask? { save(@on_stage, :play(move)) }

// The claims in app.stet rule out any way to change the season but this, `open` and `start_over`.
fn save(seen: Playing, change: Change) -> Mask? {
  report_unreadable_save()
  @season.change(it => it.apply(seen, change))
}

// This has to come before any change, which would save over the unreadable text.
fn report_unreadable_save() {
  @season.read_again()
  if not @season.is_unreadable { return }
  text = Storage.get(:local, save_key)
  if text == @reported { return }
  @reported = text
  message = if @season.found is none {
    "Your saved season couldn't be read, so a new one has begun."
  } else {
    "Your save couldn't be read, so this tab has kept the season that it had."
  }

  toasts.show(message, kind: :warning, duration: 0s)
}
