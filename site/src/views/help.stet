// How to play.
import widgets/dialog
import widgets/shortcuts
import ../game
import ../keyboard
import ../rules/ropes { max_pulls }
import ../rules/roses { Feat }
import ../words

pub view Help(on.close) {
  <dialog.Dialog class="help" aria-label="How to play" on.close={on.close()}>
    <h2 tabindex="-1" autofocus>"How to play"</h2>
    <p>
      "Seven masks hang behind the curtain, and each rope always shuffles them in the same secret way. Work out how, then set the row that the audience asks for."
    </p>
    <ol>
      <li>
        <b>"Pull and peek. "</b>
        "Make up to {max_pulls} pulls, then pay a coin to see the mask at the tear. After each peek, the masks go back to the opening row."
      </li>
      <li>
        <b>"Take notes. "</b>
        "If Sun brings the mask from peg 5 to a tear at peg 3, tie Sun's thread from 5 to 3. To cut a thread, press either end, then Cut. “Start over” puts the whole night back as it was dealt, but after a peek or the ending, that makes it practice."
      </li>
      <li>
        <b>"Chain your pulls. "</b>
        "Sun is now your periscope on peg 5. Pull Moon and then Sun, and you'll see what Moon put there. Under “By your notes”, a red ribbon runs back from the tear to the peg that you're looking at."
      </li>
      <li>
        <b>"Read the tags. "</b>
        "They save coins. A swap goes both ways, a ring passes its masks round in a circle, and the other masks stay put."
      </li>
      <li>
        <b>"Raise the curtain. "</b>
        "Pulls are free, so try them against your notes until all seven masks match. The curtain goes up only once."
      </li>
    </ol>
    <div class="columns">
      <div>
        if game.is_practice {
          <h3>"Tonight is practice"</h3>
          <p>{words.practice(game.tonights_roses)}</p>
        } else {
          <h3>"Tonight's roses"</h3>
          <ul>
            for feat in Feat.all { <li>{words.feat(feat, game.show.act)}</li> }
          </ul>
          if game.tonights_target is some(target) {
            <h3>"Tonight's laurel"</h3>
            <p id="target">"{words.laurel(target)}."</p>
          }
        }
        <p>
          "Only a night's first playing counts: once you've raised its curtain, or given it up after a peek, it comes back as practice."
        </p>
      </div>
      <div class="wide-only"><h3>"Keys"</h3><shortcuts.Sheet commands={keyboard.commands}/></div>
    </div>
    <button class="primary" on.click={on.close()}>"To the stage"</button>
  </dialog.Dialog>
}
