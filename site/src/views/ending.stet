// Takes the desk's place once the curtain is up.
import browser
import icons { Icon }
import ../effects
import ../game
import ../invitations
import ../rules/acts { Act }
import ../rules/puzzle { Puzzle }
import ../rules/roses { Feat }
import ../words
import ./curtain { curtain_time }
import ./ovation { Laurel, Rose }

pub view Ending(puzzle: Puzzle) {
  var has_arrived = false
  var has_scrolled = false

  task notice_scrolling {
    await Window.wait_for(["wheel", "touchmove"])
    @has_scrolled = true
  }

  // The page stays put while the curtain rises, and afterward too if the player has scrolled it.
  task arrive {
    await sleep(curtain_time)
    @has_arrived = true
    if not @has_scrolled { Window.scroll_into_view("verdict") }
  }

  // `autofocus` would scroll the stage away.
  <section
    class="ending"
    class.triumph={game.show.is_triumph()}
    tabindex="-1"
    on.mount={element.focus(prevent_scroll: true)}
  >
    <div>
      <h2 id="verdict">
        if game.show.is_triumph() { "Bravo!" } else { "A polite cough." }
      </h2>
      <p id="recap">{words.recap(game.show, puzzle)}</p>
      if game.to_beat is some(to_beat) {
        <p id="rivalry">{words.rivalry(game.tonights_honors?.record, to_beat)}</p>
      }
      <p>"The curtain is up, so pull any rope and watch what it does."</p>
    </div>
    if game.is_practice {
      <p id="practice">{words.practice(game.tonights_roses)}</p>
    } else {
      <Feats/>
    }
    <div class="row" class.arriving={not @has_arrived}>
      <button on.click={effects.play_answer(game.show)}>
        <Icon name={icons.play}/>"Watch the answer"
      </button>
      <button on.click={invitations.copy_link()}>
        <Icon name={icons.link}/>"Challenge a friend"
      </button>
      <button class="primary" on.click={game.start_next_night()}>"Next night"</button>
      if game.show.is_triumph() and Act.all.get(Int(game.show.act) + 1) is some(next) {
        <button on.click={game.choose(next)}>
          "On to the {next.title}"<Icon name={icons.arrow_right}/>
        </button>
      }
      <button class="ghost small end" on.click={game.offer_to_start_over()}>
        <Icon name={icons.rotate_ccw}/>"Start over"
      </button>
    </div>
  </section>
}

view Feats() {
  <ul>
    for feat in Feat.all {
      is_earned = feat.is_earned(game.show)
      <li class.earned={is_earned}>
        <Rose role="img" aria-label={if is_earned { "Rose won:" } else { "Rose missed:" }}/>
        {words.feat(feat, game.show.act)}
      </li>
    }
    if game.tonights_target is some(target) {
      is_won = game.tonights_honors?.has_laurel == true
      <li id="laurel" class.earned={is_won}>
        <Laurel role="img" aria-label={if is_won { "Laurel won:" } else { "Laurel missed:" }}/>
        {words.laurel(target)}
      </li>
    }
  </ul>
}
