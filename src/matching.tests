import ./model { Sample }

test "a draw is found whenever the model has one" (sample: Sample) {
  all = model.all_draws(sample.size, sample.exclusions())
  match any_draw(Rules.of(sample.size, sample.exclusions())) {
    some(draw) => expect all.has(draw)
    none => expect all.is_empty()
  }
}

test "twenty people have a draw only if no household is more than half of them" {
  housemates = each(10, 11)
  rules = Rules.of(20, [:household(List.filled_by(housemates, at => 19 - at))])
  expect (any_draw(rules) is none) == (housemates > 10)
}
