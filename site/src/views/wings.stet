// The three ropes, which hang beside the stage.
import ../effects
import ../game
import ../rules/ropes { Rope }
import ./emblems { outline }

pub view Wings() {
  <div class="wings">
    for rope in Rope.all {
      <button
        class="plain rope rope-{rope.name}"
        class.tugged={effects.tugged == rope}
        class.prompted={game.prompted_step == :pull(rope)}
        aria-label="Pull {rope.label}"
        disabled={game.show.phase != :over and not game.show.can_pull()}
        on.click={game.pull(rope)}
      >
        <Cord rope={rope}/>
        <span>{rope.label}</span>
      </button>
    }
  </div>
}

// The cord runs on above its drawing, to reach the top of a button of any height.
view Cord(rope: Rope) {
  <svg viewBox="-24 -22 48 100" aria-hidden="true">
    <path class="cord" d="M0-400V26"/>
    <path class="twist" d="M0-400V26" transform="skewY(-35)"/>
    <path class="tassel" d="M-6 36Q-15 52-15 72Q0 78 15 72Q15 52 6 36a9 9 0 1 0-12 0"/>
    <path class="strands" d="M-7 38H7M-4 42Q-9 56-9 73M0 42V75M4 42Q9 56 9 73"/>
    <circle r="19"/>
    <path class="tassel" d={outline(rope)}/>
  </svg>
}
