import browser
import widgets/dialog
import widgets/tabs
import widgets/toasts
import widgets/tooltips
import ./game
import ./invitations { BrowserCopier, Copier }
import ./keyboard
import ./orchestra
import ./rules/season { Season }
import ./views/curtain { curtain_time }
import ./views/desk { Desk }
import ./views/ending { Ending }
import ./views/forecast { Forecast }
import ./views/marquee { Marquee }
import ./views/notebook { Notebook }
import ./views/peeks { Peeks }
import ./views/prompter { PrompterBox }
import ./views/question { Question, watch_taps }
import ./views/stage { Stage }
import ./views/wings { Wings }

// Every handler changes the season by way of `Season.apply`, `Season.open` or `Season.start_over`,
// and so keeps what they claim. Only the last two can lose an unfinished night, after a yes.
claim never uses Storage.set except [
  game.carry_out,
  game.open,
  game.start_over,
  orchestra.toggle_mute,
]

claim never uses Season.apply except [game.carry_out]
claim never uses Season.open except [game.open]
claim never uses Season.start_over except [game.start_over]
claim before game.open(_, _, giving_up, _, _) { giving_up is none or dialog.confirm returned true }

claim before game.start_over(seen) {
  not seen.show.is_unfinished() or dialog.confirm returned true
}

with Copier = BrowserCopier {}

view Page() {
  <main class="dark" on.keydown={keyboard.press(event)} on.mount={watch_taps(element)}>
    <Marquee/>
    <tabs.Panel id="acts" class="house">
      <div>
        <div class="theater" style.--curtain-time="{curtain_time.ms()}ms">
          <Stage/>
          <Wings/>
          if game.show.revealed() is some(puzzle) { <Ending puzzle={puzzle}/> } else { <Desk/> }
        </div>
        if game.show.phase != :over { <PrompterBox/> }
        <Notebook/>
      </div>
      <div><Forecast/><Peeks/></div>
    </tabs.Panel>
    <Question/>
    <toasts.ToastList/>
    <tooltips.Tooltips/>
  </main>
}
