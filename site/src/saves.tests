// Steps for the page tests that read the browser's save, or put another in its place.
import test_tabs { BrowserTab }
import ./playing { open_page }

// The first version wrote this. It has won Rehearsal 1 for three roses, and is partway through
// Matinee 77.
pub const first_save: Str = embed "golden/first_save.json"

// This has a record, a laurel, a score to beat and a night of practice. game.tests has its steps.
pub const full_save: Str = embed "golden/full_save.json"

pub fn fetch_save(tab: BrowserTab) -> Text {
  tab.stored(:local, "season") else panic("nothing was saved")
}

// The page takes this for another tab's save.
pub fn store_save(tab: BrowserTab, save: Str, is_heard: Bool = true) {
  tab.store(:local, "season", save, is_heard: is_heard)
}

// A tab that's frozen in the background misses what another tab saves.
pub fn save_unheard(tab: BrowserTab, other: BrowserTab) {
  store_save(tab, fetch_save(other), is_heard: false)
}

// Opens the page afresh on this save.
pub fn load_save(tab: BrowserTab, save: Str) {
  store_save(tab, save)
  tab.reload()
}

pub fn open_first_save() -> BrowserTab {
  tab = open_page("/")
  load_save(tab, first_save)
  tab
}
