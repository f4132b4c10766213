import widgets/tooltips
import ./views/desk { Desk }
import ./views/marquee { Marquee }
import ./views/stage { Stage }
import ./views/wings { Wings }

view Page() {
  <main class="dark">
    <Marquee/>
    <div class="theater"><Stage/><Wings/><Desk/></div>
    <tooltips.Tooltips/>
  </main>
}
