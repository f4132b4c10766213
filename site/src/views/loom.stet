// Two rows of pegs, for before and after a pull, between which the player ties threads. That takes
// a press on each end, in either order, or a drag from one to the other. A finger never drags,
// since that can't be told from a swipe, which scrolls the page.
import ../rules/notes { Thread }
import ../rules/ropes { Rope }
import ../rules/shuffle { Peg, Shuffle, peg_count, pegs }
import ../rules/sketch { Sketch }
import ./threads { column_x, curve, row_width }

const loom_height = 72.0

pub type Side = from | to
pub data Knot { side: Side, peg: Peg }

// `held` is the end that was pressed first, and is waiting for the other. Once the `truth` is
// out, it's drawn in the sketch's place.
pub view Loom(
  rope: Rope,
  sketch: Sketch,
  truth: Shuffle?,
  prompted: List<Knot>,
  tear: Peg,
  edit held: Knot?,
  on.tie: Thread,
) {
  var grabbed: Knot? = none
  var dragged: Thread? = none

  live shown = truth.map(Sketch.of_shuffle) else sketch

  fn press(knot: Knot) {
    if @held is some(first) and joining(rope, first, knot) is some(thread) {
      @held = none
      on.tie(thread)
    } else {
      @held = if @held == knot { none } else { knot }
    }
  }

  fn let_go() {
    @grabbed = none
    thread = @dragged.take() else return
    @held = none
    on.tie(thread)
  }

  <div
    class="loom"
    on.pointermove={
      start = @grabbed else return
      @dragged = if knot_under(event) is some(end) { joining(rope, start, end) } else { none }
    }
    on.pointerup={let_go()}
    on.pointercancel={
      @grabbed = none
      @dragged = none
    }
    on.keydown.escape={@held = none}
  >
    for side in Side.all {
      for peg in pegs {
        knot = Knot { side, peg }
        <button
          class="plain {side.name}"
          class.tied={thread_start(@shown, knot) is not none}
          class.prompted={prompted.has(knot)}
          class.torn={side == :to and peg == tear}
          aria-label="{rope.label} {side.name} peg {peg + 1}"
          disabled={truth is not none}
          aria-pressed={@held == knot}
          on.pointerdown={
            if event.button == 0 and not event.touch and truth is none { @grabbed = knot }
          }
          // Having both handlers makes the peg follow the pointer beyond its edges. The moves and
          // the release then bubble up to the loom, even from outside it.
          on.pointermove={}
          on.click={if not ends_a_drag(event) { press(knot) }}
        >
          <span>"{peg + 1}"</span>
        </button>
      }
    }
    <svg
      viewBox="0 0 {row_width} {loom_height}"
      preserveAspectRatio="none"
      role="img"
      aria-label="{rope.label}: {describe(@shown)}"
    >
      for from in pegs {
        if sketch.target(from) is some(guess) and guess != @shown.target(from) {
          <path class="mistaken" d={curve(from, 0.0, guess, loom_height)}/>
        }
        if @shown.target(from) is some(to) {
          <path class="thread" d={curve(from, 0.0, to, loom_height)}/>
        }
      }
      if @dragged is some(thread) {
        <path class="loose" d={curve(thread.from, 0.0, thread.to, loom_height)}/>
      } else if (@grabbed else @held) is some(knot) {
        <path
          class="loose"
          d="M{column_x(knot.peg)} {loom_height / 2.0}V{if knot.side == :from { 0.0 } else { loom_height }}"
        />
      }
    </svg>
  </div>
}

// The top end of the thread that's tied here, if there is one.
pub fn thread_start(sketch: Sketch, knot: Knot) -> Peg? {
  match knot.side {
    :from => sketch.target(knot.peg).map(_ => knot.peg)
    :to => sketch.source(knot.peg)
  }
}

fn joining(rope: Rope, a: Knot, b: Knot) -> Thread? {
  match (a.side, b.side) {
    (:from, :to) => Thread { rope, from: a.peg, to: b.peg }
    (:to, :from) => Thread { rope, from: b.peg, to: a.peg }
    else => none
  }
}

// Wherever a mouse's drag ends, the peg where it began gets a click. A key's click has no position,
// and a finger's may be a little off the peg.
fn ends_a_drag(click: PointerEvent) -> Bool {
  is_on_peg = -1.0 <= click.x <= click.width and -1.0 <= click.y <= click.height
  click.click_count > 0 and not click.touch and not is_on_peg
}

fn knot_under(event: PointerEvent) -> Knot? {
  (across, down) = (event.x / event.width, event.y / event.height)
  if not (-0.2 < down < 1.2) { return none }
  peg = try Peg.of(try (across * F64(peg_count)).floor().to_int())
  Knot { side: if down < 0.5 { :from } else { :to }, peg }
}

fn describe(sketch: Sketch) -> Text {
  threads = pegs.filter_map(from => sketch.target(from).map(to => "{from + 1} to {to + 1}"))
  if threads.is_empty() { "no threads" } else { threads.join(", ") }
}
