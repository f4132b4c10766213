import ./acts { Act }
import ./deal { deal }
import ./steps { make, peek_times, pull_all }

fn feats_after_winning(take show: Show) -> List<Feat> {
  solution = deal(show.act, show.night).solution
  pull_all(edit show, solution)
  show.raise_curtain()
  Feat.all.filter(feat => feat.is_earned(show))
}

test "one peek over par loses the rose for thrift" {
  peeks = each(13, 14)
  var show = Show(:matinee, 1)
  peek_times(edit show, peeks)
  expect feats_after_winning(show).has(:thrift) == (peeks == 13)
}

test "a detour or a word from the prompter loses the rose for flair" {
  var show = Show(:matinee, 1)
  takes_detour = each(true, false)
  for _ in 0..2 {
    make(edit show, if takes_detour { :chain([:moon]) } else { :toggle_prompter })
  }

  expect feats_after_winning(show) == [:row, :thrift]
}

test "a prompter who is still speaking costs the rose for flair too" {
  var show = Show(each(Act.matinee, Act.premiere, Act.gala), 1)
  expect feats_after_winning(show) == [:row, :thrift, :flair]
  make(edit show, :toggle_prompter)
  expect feats_after_winning(show) == [:row, :thrift]
}
