// The player's notes, with a card for each rope.
import icons { Icon }
import ../game
import ../rules/acts { tag_on }
import ../rules/ropes { Rope }
import ./emblems { Emblem }
import ./loom { Knot, Loom, thread_start }
import ./peeks { LatestPeek }

pub view Notebook() {
  live is_over = game.show.phase == :over

  <section class="panel notebook">
    <header>
      if @is_over {
        <h2>"What the ropes did"</h2>
        <p>"Any thread that you had wrong is dashed in red."</p>
      } else {
        <h2>"Your notes"</h2>
        <p>"Press a peg in the top row, then the peg below that the rope carries its mask to."</p>
        <button
          class="ghost small start-over"
          aria-disabled={not game.show.is_unfinished()}
          on.click={game.offer_to_start_over()}
        >
          <Icon name={icons.rotate_ccw}/>"Start over"
        </button>
      }
    </header>
    <div class="cards">
      for rope in Rope.all { <Card rope={rope}/> }
    </div>
    if not @is_over { <LatestPeek/> }
  </section>
}

view Card(rope: Rope) {
  var held: Knot? = none

  live scene = (game.show.act, game.show.night, game.show.phase == :over)
  live sketch = game.show.notes.sketch(rope)
  live tag = tag_on(game.show.act, rope)
  live held_thread = if @held is some(knot) { thread_start(@sketch, knot) } else { none }

  // The top end of the thread that the prompter wants cut. It points there, and then at “Cut”.
  live doomed = if game.prompted_step is some(:cut(thread)) and thread.rope == rope {
    some(thread.from)
  } else {
    none
  }

  live prompted: List<Knot> = if game.prompted_step is some(:tie(thread)) and thread.rope == rope {
    [Knot { side: :from, peg: thread.from }, Knot { side: :to, peg: thread.to }]
  } else if @doomed is some(peg) and @held_thread != peg {
    [Knot { side: :from, peg }]
  } else {
    []
  }

  // A half-tied thread is dropped when the show changes or ends, and when a night that was begun no
  // longer is, as after starting over. Beginning the night doesn't drop it.
  task drop_half_tied_thread {
    restart on @scene

    loop {
      @held = none
      await until game.show.is_unfinished()
      await until not game.show.is_unfinished()
    }
  }

  <article class="rope-{rope.name}" tabindex="-1">
    <div class="heading">
      <h3><Emblem rope={rope}/>"{rope.label} "<small>{@tag.label}</small></h3>
      if @held_thread is some(from) {
        <button
          class="small"
          class.prompted={@doomed == from}
          aria-label="Cut {rope.label}'s thread"
          on.click={
            game.cut(rope, from)
            @held = none
          }
        >
          <Icon name={icons.scissors}/>"Cut"
        </button>
      } else if game.show.forced_finish(rope) is not none {
        <button
          class="small rest"
          class.prompted={game.prompted_step == :tie_the_rest(rope)}
          aria-label="Tie the rest of {rope.label}"
          data-tip="Your threads leave only one way to finish."
          on.click={
            game.tie_the_rest(rope)
            @held = none
          }
        >
          "Tie the rest"
        </button>
      }
    </div>
    // A new loom has no drag under way, and its pegs don't fade in from the last show's colors.
    <Loom
      key={@scene}
      rope={rope}
      sketch={@sketch}
      truth={game.show.revealed()?.rigging.shuffle(rope)}
      prompted={@prompted}
      tear={game.show.tear()}
      held={edit @held}
      on.tie={game.tie(value)}
    />
  </article>
}
