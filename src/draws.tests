import ./exclusions { Exclusion, Headcount }
import ./helpers { barred }
import ./model { Sample }

fn draws_of(size: Headcount, list: [Exclusion]) -> Draws { Draws.of(Rules.of(size, list)) }

test "with no exclusions, the counts are the numbers of derangements" {
  expect draws_of(1, []).count() == 0
  expect draws_of(2, []).count() == 1
  expect draws_of(5, []).count() == 44
  expect draws_of(16, []).count() == 7_697_064_251_745
}

// These counts are from sequence A000316 in the OEIS.
test "couples" {
  var couples = List<Exclusion>()
  for first in 0..10 by 2 { couples.push(:household([first, first + 1])) }
  expect draws_of(4, couples[..2]).count() == 4
  expect draws_of(6, couples[..3]).count() == 80
  expect draws_of(10, couples).count() == 440_192
}

test "a household of more than half the family leaves no draw" {
  expect draws_of(5, [:household([0, 1, 2])]).count() == 0
}

test "the count matches the model's" (sample: Sample) {
  expect draws_of(sample.size, sample.exclusions()).count()
    == model.all_draws(sample.size, sample.exclusions()).size
}

test "the numbers pick each of the model's draws once, in order" (sample: Sample) {
  draws = draws_of(sample.size, sample.exclusions())
  expect List.filled_by(draws.count(), at => draws.pick(at + 1))
    == model.all_draws(sample.size, sample.exclusions())
}

test "the first and last of sixteen people's draws" {
  draws = draws_of(16, [])
  expect draws.pick(1) == [1, 0, 3, 2, 5, 4, 7, 6, 9, 8, 11, 10, 13, 12, 15, 14]
  expect draws.pick(draws.count()) == [15, 14, 13, 12, 11, 10, 9, 8, 7, 6, 5, 4, 3, 2, 1, 0]
}

test "each of the model's draws has its place in the list as its number" (sample: Sample) {
  draws = draws_of(sample.size, sample.exclusions())
  for at, draw in model.all_draws(sample.size, sample.exclusions()) {
    expect draws.number_of(draw) == at + 1
  }
}

test "a draw of sixteen people has the number that picked it" {
  draws = draws_of(16, [:household([0, 5, 15])])
  for number in [1, 2, draws.count() / 3, draws.count()] {
    expect draws.number_of(draws.pick(number)) == number
  }
}

test "each pairing's tally matches the model's" (sample: Sample) {
  tally = draws_of(sample.size, sample.exclusions()).tally()
  all = model.all_draws(sample.size, sample.exclusions())
  for giver in 0..sample.size {
    for recipient in 0..sample.size {
      expect tally[giver][recipient] == all.count(draw => draw[giver] == recipient)
    }
  }
}

test "a pairing can be forced though its giver and its recipient both have other choices" {
  // 0 and 1 can only draw 2 and 3, which leaves 4 with just 5.
  list: List<Exclusion> = [:household([0, 1, 4]), barred(0, 5), barred(1, 5)]
  expect draws_of(6, list).forced() == [Pairing { giver: 4, recipient: 5 }]
}

test "nothing is forced when there's no draw" {
  expect draws_of(2, [barred(0, 1)]).forced().is_empty()
}

test "the forced pairings are those that all of the model's draws share" (sample: Sample) {
  all = model.all_draws(sample.size, sample.exclusions())
  var shared = List<Pairing>()
  if all.first() is some(first) {
    for giver, recipient in first {
      if all.all(draw => draw[giver] == recipient) { shared.push(Pairing { giver, recipient }) }
    }
  }

  expect draws_of(sample.size, sample.exclusions()).forced() == shared
}
