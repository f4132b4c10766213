// Keeps the season in the browser's storage, and warns the player if a save can't be read.
import storage
import widgets/toasts
import ./effects
import ./rules/season { Season, read_save }

const save_key = "season"

live slot =
  storage.slot(save_key, Season(), from_text: read_save, on.outside_change: effects.clear_stage())

pub live season = @slot.value

// The unreadable save that the player has been told of.
var reported: Text? = none

task check_save_on_opening { report_unreadable_save() }

// Makes the change to the newest save. The warning has to come first, since this would save over
// any text that can't be read.
pub fn change<R: Owned>(make_change: pure fn(edit Season) -> R) -> R {
  report_unreadable_save()
  @slot.change(make_change)
}

fn report_unreadable_save() {
  @slot.read_again()
  if not @slot.is_unreadable { return }
  text = Storage.get(:local, save_key)
  if text == @reported { return }
  @reported = text
  message = if @slot.found is none {
    "Your saved season couldn't be read, so a new one has begun."
  } else {
    "Your save couldn't be read, so this tab has kept the season that it had."
  }

  toasts.show(message, kind: :warning, duration: 0s)
}
