import random
import ./exclusions { Exclusion }
import ./helpers { barred }
import ./model { Sample }
import ./organizer

fn all_revealed(rules: Rules) -> List<List<Int>> {
  List.filled_by(rules.size, giver => revealed_to(rules, giver))
}

test "among three, any slip settles the whole draw, and among five none settles anything" {
  expect all_revealed(Rules.of(3, [])) == [[1, 2], [0, 2], [0, 1]]
  expect all_revealed(Rules.of(5, [])).all(others => others.is_empty())
}

test "a gift that's forced isn't one that a slip reveals" {
  rules = Rules.of(4, [:household([0, 1]), :household([2, 3]), barred(0, 2)])
  expect all_revealed(rules) == [[], [], [3], [2]]
}

test "the revealed gifts are the model's" (sample: Sample) {
  all = model.all_draws(sample.size, sample.exclusions())
  expect all_revealed(Rules.of(sample.size, sample.exclusions()))
    == List.filled_by(sample.size, giver => model.revealed_to(all, giver))
}

// The fewer draws there are, the more a slip tells.
test "they're the model's at each step, as exclusions are added until there's no draw" (
  size: model.SampleSize,
  seed: u32,
) {
  var rng = random.new(seed), list = List<Exclusion>(), all = model.all_draws(size, [])
  while not all.is_empty() {
    pairing = organizer.any_pairing(edit rng, size)
    list.push(:barred(pairing))
    all.retain(draw => draw[pairing.giver] != pairing.recipient)
    expect all_revealed(Rules.of(size, list))
      == List.filled_by(size, giver => model.revealed_to(all, giver))
  }
}

test "if twenty may each draw only the next two around a circle, any slip settles every gift" {
  var list = List<Exclusion>()
  for giver in 0..20 {
    for steps in 3..20 { list.push(barred(giver, (giver + steps) % 20)) }
  }

  expect all_revealed(Rules.of(20, list)).all(others => others.size == 19)
}
