// The prompter's box, at the foot of the stage.
import ../game
import ../prompts { whisper }

pub view PrompterBox() {
  live is_speaking = game.advice is not none

  <aside class.speaking={@is_speaking} aria-label="The prompter">
    <svg viewBox="0 0 60 40" aria-hidden="true">
      <path class="hood" d="M2 39C2 10 14 2 30 2S58 10 58 39Z"/>
      <path class="inside" d="M10 39C10 18 18 11 30 11S50 18 50 39Z"/>
      <path class="eyes" d={if @is_speaking { "M24 24v5M36 24v5" } else { "M21 30h5M34 30h5" }}/>
    </svg>
    <p id="prompt" aria-live="polite">
      if game.advice is some(advice) {
        {whisper(advice, game.show)}
      } else if game.show.prompter == :unasked and game.is_practice {
        "Stuck? The prompter can talk you through it."
      } else if game.show.prompter == :unasked {
        "Stuck? The prompter can talk you through it, but it will cost you a rose."
      } else {
        "The prompter is dozing."
      }
    </p>
    <button class="small" on.click={game.toggle_prompter()}>
      if @is_speaking { "Hush" } else { "Wake the prompter" }
    </button>
  </aside>
}
