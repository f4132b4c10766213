import ./deal { deal }
import ./ropes { Rope }
import ./acts { Act }

fn feats_after_winning(take show: Show) -> List<Feat> {
  for rope in deal(show.act, show.night).solution { show.pull(rope) }
  show.raise_curtain()
  Feat.all.filter(feat => feat.is_earned(show))
}

test "one peek over par loses the rose for thrift" {
  peeks = each(13, 14)
  var show = Show(:matinee, 1)
  for code in 0..peeks {
    for digit in [code / 9, code / 3 % 3, code % 3] { show.pull(Rope.all[digit]) }
    _ = show.peek()
  }

  expect feats_after_winning(show).has(:thrift) == (peeks == 13)
}

test "a detour or a word from the prompter loses the rose for flair" {
  var show = Show(:matinee, 1)
  takes_detour = each(true, false)
  for _ in 0..2 {
    if takes_detour { show.pull(:moon) } else { show.toggle_prompter() }
  }

  expect feats_after_winning(show) == [:row, :thrift]
}

test "a prompter who is still speaking costs the rose for flair too" {
  var show = Show(each(Act.matinee, Act.premiere, Act.gala), 1)
  expect feats_after_winning(show) == [:row, :thrift, :flair]
  show.toggle_prompter()
  expect feats_after_winning(show) == [:row, :thrift]
}
