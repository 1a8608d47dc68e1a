import ./helpers { barred, repeat }
import ./model { Sample }

fn year_of(year: Int, draw: [Int]) -> List<Exclusion> {
  List.filled_by(draw.size, giver => repeat(year, giver, draw[giver]))
}

test "a household that's too large is the one to relax" {
  large = Exclusion.household([0, 1, 2])
  expect find(5, [large, :household([3, 4])])
    == [Remedy { dropped: [large], draw_count: 24, forced_count: 0 }]
}

test "the oldest year is the first to forget" {
  older = year_of(2025, [1, 2, 0])
  newer = year_of(2026, [2, 0, 1])
  expect find(3, newer + older).map(remedy => remedy.dropped) == [older, newer]
}

test "a remedy that keeps the secrets comes before one that forces a pairing" {
  home = Exclusion.household([0, 1, 2])
  expect find(4, [barred(0, 3), barred(1, 3), barred(2, 3)]).all(remedy => remedy.forced_count == 1)

  remedies = find(6, [barred(0, 3), barred(0, 4), barred(0, 5), home])
  expect remedies.map(remedy => remedy.forced_count) == [0, 1, 1, 1]
  expect remedies[0].dropped == [home]
}

test "when no one exclusion is enough, several are dropped together" {
  list = [barred(0, 1), barred(1, 0)]
  expect find(2, list) == [Remedy { dropped: list, draw_count: 1, forced_count: 2 }]
}

fn model_count(size: Int, list: [Exclusion], dropped: [Exclusion]) -> Int {
  model.all_draws(size, list.filter(exclusion => not dropped.has(exclusion))).size
}

test "a family with no draw always gets a remedy, and each one works" (sample: Sample) {
  list = sample.exclusions()
  if model_count(sample.size, list, []) > 0 { return }
  remedies = find(sample.size, list)
  expect not remedies.is_empty()
  for remedy in remedies {
    expect remedy.draw_count == model_count(sample.size, list, remedy.dropped)
  }
}

test "none of the exclusions that are dropped together could be kept" (sample: Sample) {
  list = sample.exclusions()
  dropped = needed_together(sample.size, list)
  expect model_count(sample.size, list, dropped) > 0
  for kept in dropped {
    expect model_count(sample.size, list, dropped.filter(other => other != kept)) == 0
  }
}
