// Links that let a friend play the same night, and try to beat its record.
import browser
import router
import widgets/toasts
import ./game
import ./questions
import ./rules/acts { Act }
import ./rules/deal { Night }

// A test can't make the browser refuse its clipboard, so it fakes this instead.
pub port Copier {
  write(text: Str) within forever -> copied | refused
}

pub data BrowserCopier {}

pub BrowserCopier is Copier {
  fn write(self, text: Str) -> Copier.write {
    if await Clipboard.write(text) { :copied } else { :refused }
  }
}

pub action copy_link() {
  skip if running

  var link = "{window.origin}/?act={game.show.act.name}&night={game.show.night}"
  if game.tonights_honors?.record is some(record) { link += "&beat={record}" }
  if await Copier.write(link) is :copied {
    toasts.show("Link copied. Your friend will get the same ropes.", kind: :success)
  } else {
    toasts.show("Send your friend this link: {link}", duration: 0s)
  }
}

task accept_invitation {
  act_name = router.query("act") else return
  invited = read_invitation(act_name, router.query("night") else "")
  score = router.query("beat")?.parse_digits(10)

  // The link is used up, so that a reload on some later night doesn't come back to this one.
  router.replace("/")
  (act, night) =
    invited else return toasts.show("That link isn't for any night that we play.", kind: :warning)

  await follow(act, night, score)
}

// Choosing a night in the playbill does just what its link does.
pub action choose_night(act: Act, night: Night) {
  skip if running

  await follow(act, night, none)
}

fn follow(act: Act, night: Night, score: Int?) {
  game.open(act, night, score: score)

  // This asks again if, while the question is open, another tab begins some other night, or pays
  // for this one's first peek.
  while game.show_in(act).night != night {
    unfinished = game.show_in(act).night
    would_spend = game.giving_up_spends(act)
    if not await questions.confirm_playing(act, night, unfinished, would_spend) { return }
    game.open(act, night, giving_up: unfinished, may_spend: would_spend, score: score)
  }
}

fn read_invitation(act: Str, night: Str) -> (Act, Night)? {
  (try Act.from_name(act), try Night.of(try night.to_int()))
}
