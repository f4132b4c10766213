import ./samples { simple_rigging }

fn names_after(pulls: [Rope]) -> Text {
  simple_rigging().row_after(pulls).masks.map(mask => mask.name).join(" ")
}

test "pulls are made in order, from the opening row" {
  expect names_after([]) == "rage mischief joy fright grief slumber love"
  expect names_after([:sun]) == "love rage mischief joy fright grief slumber"
  expect names_after([:sun, :moon]) == "rage love mischief joy fright grief slumber"
  expect names_after([:moon, :sun]) == "love mischief rage joy fright grief slumber"
}

test "a chain of pulls carries a mask a long way" {
  expect simple_rigging().carry(3, [:sun, :star, :star, :sun, :moon]) == 1
}
