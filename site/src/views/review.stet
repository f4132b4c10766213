// Takes the desk's place once the curtain is up.
import icons { Icon }
import ../game
import ../rules/puzzle { Puzzle }
import ../words

pub view Review(puzzle: Puzzle) {
  <section class="review" class.triumph={game.show.is_triumph()} tabindex="-1" autofocus>
    <div>
      <h2 id="verdict">
        if game.show.is_triumph() { "Bravo!" } else { "A polite cough." }
      </h2>
      <p id="review">{words.review(game.show, puzzle)}</p>
      <p>"The curtain is up, so pull any rope and watch what it does."</p>
    </div>
    <div class="row">
      <button on.click={game.play_answer()}><Icon name={icons.play}/>"Watch the answer"</button>
      <button class="primary" on.click={game.start_next_night()}>"Next night"</button>
    </div>
  </section>
}
