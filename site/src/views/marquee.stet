// The top of the page.
import ../game

pub view Marquee() {
  <header>
    <h1>"Masks " <i>"Behind the"</i> " Curtain"</h1>
    <p id="purse">{game.show.coins.with_noun("coin", "coins")}</p>
  </header>
}
