// The three rows that are one pull short of the request, so that a search can work from both ends.
import ../game
import ../rules/ropes { Rope }
import ../rules/shuffle { pegs }
import ../words
import ./emblems { Emblem }
import ./faces { Face }

pub view Backward() {
  <details>
    <summary>"Work backward"</summary>
    <p>"Reach one of these rows, and its rope finishes the job."</p>
    for rope in Rope.all {
      sketch = game.show.notes.sketch(rope)
      needed = pegs.map(peg => sketch.target(peg).map(to => game.show.request().masks[to]))
      <div
        id="before-{rope.name}"
        role="img"
        aria-label="Before {rope.label}: {words.partial_row(needed)}"
      >
        <Emblem rope={rope}/>
        for peg in pegs {
          if needed[peg] is some(mask) {
            <svg viewBox="-64 -78 128 136"><Face mask={mask}/></svg>
          } else {
            <span>"?"</span>
          }
        }
      </div>
    }
  </details>
}
