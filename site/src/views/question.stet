// The dialog that asks whatever is in questions.stet. It can open under the finger that asked for
// it, so it ignores a quick second tap on the same spot.
import browser
import widgets/dialog

const pause = 1s

// Two taps are on the same spot if they're within this many pixels, both across and down.
const fingertip = 48.0

// The tap that led to the page can't be seen, so it may have been anywhere.
type Tap = unseen | seen(browser.PointerEvent)

var recent: Tap? = none
var is_repeat = false

action remember(tap: Tap) {
  restart if running

  @recent = tap
  await sleep(pause)
  @recent = none
}

// Call this with the element that holds every control.
pub fn watch_taps(page: HTMLElement) {
  remember(:unseen)
  page.on_pointerup(event => remember(:seen(event)), capture: true)
}

pub view Question() {
  <div on.mount={ignore_repeats(element)}><dialog.ConfirmDialog/></div>
}

fn ignore_repeats(question: HTMLElement) {
  question.on_pointerdown(event => @is_repeat = repeats(event), capture: true)

  // A key's click has a `detail` of 0.
  question.on_click(
    event => if @is_repeat and event.detail > 0 { event.stop_propagation() },
    capture: true,
  )
}

fn repeats(tap: browser.PointerEvent) -> Bool {
  match @recent {
    none => false
    some(:unseen) => tap.pointer_type != "mouse"
    some(:seen(first)) => (tap.client_x - first.client_x).abs() <= fingertip
      and (tap.client_y - first.client_y).abs() <= fingertip
  }
}
