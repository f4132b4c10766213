// The player's notes, with a card for each rope.
import icons { Icon }
import ../game
import ../rules/acts { tag_on }
import ../rules/ropes { Rope }
import ./emblems { Emblem }
import ./loom { Knot, Loom, thread_start }

pub view Notebook() {
  <section class="panel notebook">
    <header>
      <h2>"Your notes"</h2>
      <p>"Tie a thread from a peg (top) to where the rope carries its mask (bottom)."</p>
    </header>
    <div class="cards">
      for rope in Rope.all { <Card rope={rope}/> }
    </div>
  </section>
}

view Card(rope: Rope) {
  var held: Knot? = none

  live sketch = game.show.notes.sketch(rope)
  live tag = tag_on(game.show.act, rope)

  <article class="rope-{rope.name}" tabindex="-1">
    <div class="heading">
      <h3><Emblem rope={rope}/>"{rope.label} "<small>{@tag.label}</small></h3>
      if @held is some(knot) and thread_start(@sketch, knot) is some(from) {
        <button
          class="small"
          aria-label="Cut {rope.label}'s thread"
          on.click={
            game.cut(rope, from)
            @held = none
          }
        >
          <Icon name={icons.scissors}/>"Cut"
        </button>
      }
    </div>
    <Loom
      rope={rope}
      sketch={@sketch}
      tear={game.show.tear()}
      held={edit @held}
      on.tie={game.tie(value)}
    />
  </article>
}
