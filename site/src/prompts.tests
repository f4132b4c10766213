import ./rules/ropes { Rope }

test "the prompter's last words say what the row rests on" {
  show = Show(:matinee, 1)
  cue: Cue = [Rope.sun, :star, :star, :moon]
  expect whisper(:set_row(cue), show)
    == "Your notes can make the row in 4 pulls. Begin with Sun, Star, and try ropes until all seven masks match. Then raise the curtain."
  expect whisper(:dictate_row(cue), show)
    == "Your notes can make the row in 4 pulls. Begin with Sun, Star, Star, Moon, and stop there, since another way may rest on a guess. Then raise the curtain."
  expect whisper(:risk_row(cue), show)
    == "There's no more peeking, and the row rests on a guess. Begin with Sun, Star, and try ropes until all seven masks match."
  expect whisper(:risk_row(none), show)
    == "There's no more peeking, and the row rests on a guess. Look for guesses that suit your peeks and the tags, and make the row in 4 pulls."
}
