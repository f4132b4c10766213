// No rose is lost unless the page says that the save couldn't be read.
import test_tabs { BrowserTab, css, role, wait }
import ./playing { finish_with, label, open_page, pull, text }
import ./saves { fetch_save, first_save, load_save, store_save }

with test_tabs

const message = "Your saved season couldn't be read, so a new one has begun."

// Returns the save that holds them.
fn win_three_roses(tab: BrowserTab) -> Text {
  finish_with(tab, "Moon, Sun, Star")
  fetch_save(tab)
}

fn damage(saved: Str) -> Text { saved.replace(`"coins":20`, `"coins":99`) }

fn times_shown(tab: BrowserTab, words: Str) -> Int {
  tab.screen().split_text(words).list().size - 1
}

test "the page says when a save couldn't be read, and keeps its text" {
  tab = open_page("/")
  damaged = damage(win_three_roses(tab))
  store_save(tab, damaged)
  if each(true, false) { tab.reload() } else { tab.visit("/?act=gala&night=5") }
  expect tab.is_visible(message) and text(tab, "#roses") == "0 roses"
  wait(1m)
  expect tab.is_visible(message)
  pull(tab, "Sun")
  expect tab.is_visible(message)
  tab.reload()
  expect not tab.is_visible(message)
  expect tab.stored(:local, "season.unread") == damaged
}

test "whichever field is damaged, the roses are all there or the page says why not" {
  set_time_limit(5m)
  tab = open_page("/")
  saved = win_three_roses(tab)
  var texts: List<Text> = ["", "null", `{}`, saved[..saved.size - 1]]
  texts.push(saved.replace(`[[["rehearsal",1],3]]`, "null"))
  names = Set.of(saved.split_text(`":`).list().filter_map(part => part.cut_last('"').1))
  expect names.has("best") and names.has("coins")
  for name in names { texts.push(saved.replace("\"{name}\":", "\"{name}x\":")) }
  for damaged in texts {
    load_save(tab, damaged)
    expect text(tab, "#roses") == if tab.is_visible(message) { "0 roses" } else { "3 roses" }
  }
}

test "however the page is opened, it says so once, until that's dismissed" {
  set_time_limit(120s)
  tab = open_page("/")
  damaged = damage(win_three_roses(tab))
  store_save(tab, damaged)
  is_full = each(false, true)
  tab.set_storage_full(is_full)
  tab.visit(each("/", "/?act=rehearsal&night=1", "/?act=gala&night=5", "/?act=opera&night=5"))
  wait(1m)
  expect text(tab, "#roses") == "0 roses" and times_shown(tab, message) == 1
  tab.click(css("[data-kind=warning] button"))
  pull(tab, "Sun, Moon")
  wait(1s)
  expect times_shown(tab, "couldn't be read") == 0 and label(tab, "#pulls") == "Pulled: Sun, Moon"
  expect tab.stored(:local, if is_full { "season" } else { "season.unread" }) == damaged
}

test "a tab that's already open says so too, as it saves over roses that it never heard of" {
  set_time_limit(120s)
  (tab, other) = (open_page("/"), open_page("/", browser: "other"))
  (has_played, control) = each(
    (false, "Pull Moon"),
    (true, "Pull Moon"),
    (true, role(:tab, "IV Gala")),
    (false, role(:tab, "IV Gala")),
    (true, "Play it"),
    (true, "Yes, start over"),
  )
  if has_played { pull(tab, "Sun") }
  if control == "Play it" { tab.visit("/?act=rehearsal&night=5") }
  if control == "Yes, start over" { tab.click("Start over") }
  damaged = damage(win_three_roses(other))
  store_save(tab, damaged, is_heard: each(false, true))
  tab.click(control)
  kept = "Your save couldn't be read, so this tab has kept the season that it had."
  expect tab.is_visible(if has_played { kept } else { message })
  expect times_shown(tab, "couldn't be read") == 1
  expect tab.stored(:local, "season.unread") == damaged
}

test "there's no message on a first visit, or for a sound save" {
  tab = open_page(each("/", "/?act=rehearsal&night=1"))
  expect not tab.is_visible(message)
  for saved in [win_three_roses(tab), first_save] {
    load_save(tab, saved)
    expect not tab.is_visible(message) and text(tab, "#roses") == "3 roses"
  }
}
