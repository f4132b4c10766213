// The top of the page, with the choice of act and what the player has.
import icons { Icon }
import widgets/tabs
import ../game
import ../orchestra
import ../rules/acts { Act }
import ../words
import ./help { Help }
import ./ovation { Laurel, Rose }
import ./playbill { Playbill }

pub view Marquee() {
  var shows_help = false
  var shows_playbill = false

  <header>
    <h1>"Masks " <i>"Behind the"</i> " Curtain"</h1>
    <tabs.Tabs
      id="acts"
      class="acts"
      aria-label="Acts"
      items={Act.all}
      selected={game.show.act}
      on.select={game.choose(value)}
    >
      view label(act) { <b>{act.numeral}</b>" {act.title}" }
    </tabs.Tabs>
    <div class="row">
      <div class="tonight">
        <p id="night">
          "Night {game.show.night}"
          if game.is_practice { " · practice" }
        </p>
        if game.to_beat is some(to_beat) { <p id="to-beat">"To beat: {words.peeks(to_beat)}"</p> }
      </div>
      <p id="roses">
        <Rose aria-hidden="true"/>
        {game.roses.with_noun("rose", "roses")}
      </p>
      if game.laurels > 0 {
        <p id="laurels">
          <Laurel aria-hidden="true"/>
          {game.laurels.with_noun("laurel", "laurels")}
        </p>
      }
      <p id="purse">{game.show.coins.with_noun("coin", "coins")}</p>
    </div>
    <div class="tools">
      <button class="small" on.click={@shows_playbill = true}>"Playbill"</button>
      <button
        class="ghost icon"
        aria-label="Mute"
        data-tip="Mute"
        aria-pressed={orchestra.is_muted}
        on.click={orchestra.toggle_mute()}
      >
        <Icon name={if orchestra.is_muted { icons.volume_x } else { icons.volume_2 }}/>
      </button>
      <button
        class="ghost icon"
        aria-label="How to play"
        data-tip="How to play"
        on.click={@shows_help = true}
      >
        <Icon name={icons.circle_question_mark}/>
      </button>
    </div>
  </header>
  if @shows_help { <Help on.close={@shows_help = false}/> }
  if @shows_playbill {
    <Playbill key={game.show.act} on.close={@shows_playbill = false}/>
  }
}
