import widgets/dialog
import widgets/tabs
import widgets/toasts
import widgets/tooltips
import ./game
import ./keyboard
import ./views/desk { Desk }
import ./views/forecast { Forecast }
import ./views/marquee { Marquee }
import ./views/notebook { Notebook }
import ./views/peeks { Peeks }
import ./views/prompter { PrompterBox }
import ./views/review { Review }
import ./views/stage { Stage }
import ./views/wings { Wings }

view Page() {
  <main class="dark" on.keydown={keyboard.press(event)}>
    <Marquee/>
    <tabs.Panel id="acts" class="house">
      <div>
        <div class="theater">
          <Stage/>
          <Wings/>
          if game.show.revealed() is some(puzzle) { <Review puzzle={puzzle}/> } else { <Desk/> }
        </div>
        if game.show.phase != :over { <PrompterBox/> }
        <Notebook/>
      </div>
      <div><Forecast/><Peeks/></div>
    </tabs.Panel>
    <dialog.ConfirmDialog/>
    <toasts.ToastList/>
    <tooltips.Tooltips/>
  </main>
}
