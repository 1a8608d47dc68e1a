import ./model { Sample }

test "a draw is found whenever the model has one" (sample: Sample) {
  all = model.all_draws(sample.size, sample.exclusions())
  match any_draw(Rules.of(sample.size, sample.exclusions())) {
    some(draw) => expect all.has(draw)
    none => expect all.is_empty()
  }
}

test "twenty people have a draw only if no household is more than half of them" {
  housemates = each(10, 11)
  rules = Rules.of(20, [:household(List.filled_by(housemates, at => 19 - at))])
  expect (any_draw(rules) is none) == (housemates > 10)
}

test "a search that fails finds some recipients who have too many givers" (sample: Sample) {
  rules = Rules.of(sample.size, sample.exclusions())
  :crowded(recipients) = search(rules) else return
  people = List.filled_by(rules.size, person => person)
  givers = people.filter(giver => {
    people.all(recipient => recipients[recipient] or not rules.allows(giver, recipient))
  })

  expect givers.size > people.count(person => recipients[person])
}
