import widgets/tooltips
import ./views/desk { Desk }
import ./views/forecast { Forecast }
import ./views/marquee { Marquee }
import ./views/notebook { Notebook }
import ./views/stage { Stage }
import ./views/wings { Wings }

view Page() {
  <main class="dark">
    <Marquee/>
    <div class="house">
      <div>
        <div class="theater"><Stage/><Wings/><Desk/></div>
        <Notebook/>
      </div>
      <div><Forecast/></div>
    </div>
    <tooltips.Tooltips/>
  </main>
}
