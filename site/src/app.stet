import widgets/tooltips
import ./views/desk { Desk }
import ./views/marquee { Marquee }
import ./views/notebook { Notebook }
import ./views/stage { Stage }
import ./views/wings { Wings }

view Page() {
  <main class="dark">
    <Marquee/>
    <div class="theater"><Stage/><Wings/><Desk/></div>
    <Notebook/>
    <tooltips.Tooltips/>
  </main>
}
