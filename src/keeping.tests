import random
import ./draws { Draws }
import ./exclusions { Exclusion }
import ./helpers { barred, old_gifts_of }
import ./model { Sample }
import ./organizer { FamilySize, shuffled }

// A recipient past the family's size has left.
fn redraws(size: Int, list: [Exclusion], before: [Int]) -> List<List<Int>> {
  best = Draws.of(narrow(Rules.of(size, list), old_gifts_of(size, before)))
  List.filled_by(best.count(), at => best.pick(at + 1))
}

test "if the old draw is still legal, it's the only choice" (size: model.SampleSize, seed: u32) {
  expect redraws(size, [], shuffled(size, seed)) == [shuffled(size, seed)]
}

test "when someone leaves, their giver takes over their recipient" {
  expect redraws(4, [], [1, 2, 3, 4, 0]) == [[1, 2, 3, 0]]
}

test "someone who had swapped with the leaver can break into any other gift" {
  expect redraws(4, [], [1, 2, 0, 4, 3]) == [[1, 2, 3, 0], [1, 3, 0, 2], [3, 2, 0, 1]]
}

test "someone who joins can break into any gift" {
  old_gifts: List<OldGift> = [:to_member(1), :to_member(2), :to_member(0), :newcomer]
  expect Draws.of(narrow(Rules.of(4, []), old_gifts)).count() == 3
}

test "one new exclusion can change all twenty gifts" {
  var list: List<Exclusion> = [barred(0, 1)]
  for giver in 0..20 {
    for steps in 3..20 { list.push(barred(giver, (giver + steps) % 20)) }
  }

  old_gifts = List.filled_by(20, giver => OldGift.to_member((giver + 1) % 20))
  expect matching.any_draw(narrow(Rules.of(20, list), old_gifts))
    == List.filled_by(20, giver => (giver + 2) % 20)
}

fn expect_is_as_the_model(size: Int, list: [Exclusion], all: [List<Int>], before: [Int]) {
  remaining = before[..size].map(last => if last < size { some(last) } else { none })
  expect redraws(size, list, before) == model.keeping_most(all, remaining)
}

type Leavers = Int where 0 <= it <= 3

test "the narrowed draws are the model's" (sample: Sample, leavers: Leavers, seed: u32) {
  all = model.all_draws(sample.size, sample.exclusions())
  if all.is_empty() { return }
  expect_is_as_the_model(
    sample.size,
    sample.exclusions(),
    all,
    shuffled(sample.size + leavers, seed),
  )
}

// The fewer draws there are, the longer the chains of gifts that have to change.
test "they're the model's at each step, as exclusions are added until there's no draw" (
  size: model.SampleSize,
  leavers: Leavers,
  seed: u32,
) {
  var rng = random.new(seed), list = List<Exclusion>(), all = model.all_draws(size, [])
  while not all.is_empty() {
    expect_is_as_the_model(size, list, all, shuffled(size + leavers, u32(rng.below(1000))))
    pairing = organizer.any_pairing(edit rng, size)
    list.push(:barred(pairing))
    all.retain(draw => draw[pairing.giver] != pairing.recipient)
  }
}

test "a family of any size is left with a draw" (seed: u32, size: FamilySize, order: u32) {
  rules = organizer.make_up(seed, size, max_pairings: size * size).meant.rules()
  if matching.any_draw(rules) is none { return }
  old_gifts = old_gifts_of(size, shuffled(size, order))
  expect matching.any_draw(narrow(rules, old_gifts)) is not none
}
