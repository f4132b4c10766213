// The desk under the stage, with the pulls so far and what can be done with them.
import icons { Icon }
import ../game
import ../rules/ropes { Cue, max_pulls }
import ../rules/shuffle { peg_count }
import ../words
import ./emblems { Emblem }

pub view Desk() {
  <div class="desk">
    <div class="row">
      <Pulls cue={game.show.cue}/>
      <button
        class="ghost icon"
        class.prompted={game.prompted_step == :take_back}
        aria-label="Take back a pull"
        data-tip="Take back a pull"
        aria-disabled={game.show.cue.is_empty()}
        on.click={game.take_back()}
      >
        <Icon name={icons.undo_2}/>
      </button>
      <button
        class="ghost icon"
        aria-label="Take back all pulls"
        data-tip="Take back all pulls"
        aria-disabled={game.show.cue.is_empty()}
        on.click={game.rehang()}
      >
        <Icon name={icons.x}/>
      </button>
    </div>
    <div class="row choices">
      <button
        class="primary"
        class.prompted={game.prompted_step == :peek}
        aria-label="Peek"
        disabled={game.show.peek_refusal() is not none}
        on.click={game.peek()}
      >
        <Icon name={icons.eye}/>"Peek"<small>"1 coin"</small>
      </button>
      <button
        class.ready={game.show.expected_matches() == peg_count}
        disabled={game.show.phase == :opening}
        on.click={game.raise_curtain()}
      >
        <Icon name={icons.theater}/>"Raise the curtain"
      </button>
    </div>
    <p id="news" role="status">{words.news(game.show)}</p>
  </div>
}

view Pulls(cue: Cue) {
  <div id="pulls" class="pulls" role="img" aria-label="Pulled: {words.pulls(cue)}">
    for at in 0..max_pulls {
      <span>
        if cue.get(at) is some(rope) { <Emblem rope={rope}/> }
      </span>
    }
  </div>
}
