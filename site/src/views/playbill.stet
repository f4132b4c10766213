// The playbill, which lists the nights of the act on stage.
import icons { Icon }
import extra/data_table/pagination { Pagination }
import widgets/dialog
import ../game
import ../invitations
import ../rules/deal { Night, last_night }
import ../rules/playbill { Listing, on_page, page_count, page_of, read_night, totals }
import ../words
import ./ovation { Laurel, Rose }

pub view Playbill(on.close) {
  var turned_to: Size? = none

  live listings = game.listings()
  live page = @turned_to else page_of(game.show.night)

  fn choose(night: Night) {
    on.close()
    invitations.choose_night(game.show.act, night)
  }

  <dialog.Dialog class="playbill light" aria-label="Playbill" on.close={on.close()}>
    <header>
      <h2>"Playbill"</h2>
      <button class="ghost icon" aria-label="Close the playbill" on.click={on.close()}>
        <Icon name={icons.x}/>
      </button>
    </header>
    <hgroup>
      <h3>"Act {game.show.act.numeral} · The {game.show.act.title}"</h3>
      <p id="totals">{words.totals(totals(@listings))}</p>
    </hgroup>
    // The key starts each page at its top.
    <div class="nights" key={@page}>
      <ul>
        for listing in on_page(@listings, @page) {
          is_current = listing.night == game.show.night
          <li>
            <button
              class="plain"
              aria-label={words.listing(listing)}
              aria-current={is_current}
              autofocus={is_current and @turned_to is none}
              on.click={choose(listing.night)}
            >
              <Line listing={listing}/>
            </button>
          </li>
        }
      </ul>
    </div>
    <footer>
      <Pagination page={@page} page_count={page_count()} on.change={@turned_to = value}/>
      <GoToNight on.choose={choose(value)}/>
    </footer>
  </dialog.Dialog>
}

view GoToNight(on.choose: Night) {
  var typed = ""
  var is_refused = false

  <form
    on.submit={
      if read_night(@typed) is some(night) { on.choose(night) } else { @is_refused = true }
    }
  >
    <label>
      "Go to night"
      <input
        inputmode="numeric"
        autocomplete="off"
        aria-invalid={@is_refused}
        aria-describedby="refusal"
        value={edit @typed}
        on.input={@is_refused = false}
      />
    </label>
    <button>"Go"</button>
    <p id="refusal" role="alert">
      if @is_refused { "Choose a night from 1 to {last_night}." }
    </p>
  </form>
}

view Line(listing: Listing) {
  <span class="name">"Night {listing.night}"</span>
  <span class="leader"></span>
  if listing.honors is some(honors) {
    for rose in 0..3 {
      <Rose class="rose" class.missed={rose >= honors.roses}/>
    }
    if honors.record is some(record) { <span class="record">{words.peeks(record)}</span> }
    if honors.has_laurel { <Laurel class="laurel"/> }
  }
}
