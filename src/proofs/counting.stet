// Why the recurrence over subsets counts the legal draws.
part of draws

// The recurrence, for when `giver` has to draw `least` or someone later.
spec fn ways_to_finish(rules: Rules, giver: Int, taken: Int, least: Int) -> Int {
  require 0 <= taken < 1 << exclusions.max_people, 0 <= giver <= 64, 0 <= least <= rules.size
  decreases (rules.size - giver, rules.size - least)
  claim result >= 0

  if giver >= rules.size { return 1 }
  if least >= rules.size { return 0 }
  later = ways_to_finish(rules, giver, taken, least + 1)
  if can_draw(rules, giver, least, taken) {
    ways_to_finish(rules, giver + 1, adding(taken, least), 0) + later
  } else {
    later
  }
}

proof fn adding_grows(size: exclusions.Headcount, subset: Int, person: Int) {
  require 0 <= subset < 1 << size, 0 <= person < size, not has(subset, person)
  claim subset < adding(subset, person) < 1 << size
  claim adding(subset, person).count_ones() == subset.count_ones() + 1
  claim every other in 0..exclusions.max_people {
    has(adding(subset, person), other) == (has(subset, other) or other == person)
  }
}

// `taken` is the subset of the people in `start`.
spec fn is_subset_of(rules: Rules, start: [Int], taken: Int) -> Bool {
  0 <= taken < 1 << rules.size
    and every person in 0..rules.size { has(taken, person) == start.has(person) }
}

proof fn ways_count_finishes(rules: Rules, start: [Int], taken: Int, least: Int) {
  require is_subset_of(rules, start, taken), start.size <= rules.size, 0 <= least <= rules.size
  decreases (rules.size - start.size, rules.size - least)
  claim ways_to_finish(rules, start.size, taken, least) == finishes(rules, start, least).size

  if start.size < rules.size and least < rules.size {
    ways_count_finishes(rules, start, taken, least + 1)
    if can_draw(rules, start.size, least, taken) {
      adding_grows(rules.size, taken, least)
      ways_count_finishes(rules, start + [least], adding(taken, least), 0)
    }
  }
}

spec fn is_finish(rules: Rules, start: [Int], least: Int, draw: [Int]) -> Bool {
  is_legal(rules, draw)
    and (every giver in 0..start.size { giver < draw.size and draw[giver] == start[giver] })
    and (start.size >= rules.size or draw[start.size] >= least)
}

proof fn finishes_lists_once(rules: Rules, start: [Int], least: Int, draw: [Int]) {
  require is_legal_start(rules, start), 0 <= least <= rules.size
  decreases (rules.size - start.size, rules.size - least)
  claim finishes(rules, start, least).count_of(draw)
    == if is_finish(rules, start, least, draw) { 1 } else { 0 }

  if start.size < rules.size and least < rules.size {
    finishes_lists_once(rules, start, least + 1, draw)
    if rules.allows(start.size, least) and not start.has(least) {
      finishes_lists_once(rules, start + [least], 0, draw)
    }
  }
}

proof fn finishes_are_in_range(rules: Rules, start: [Int], least: Int) {
  require is_in_range(rules, start), start.size <= rules.size, 0 <= least <= rules.size
  decreases (rules.size - start.size, rules.size - least)
  claim every draw in finishes(rules, start, least) { is_in_range(rules, draw) }

  if start.size < rules.size and least < rules.size {
    finishes_are_in_range(rules, start, least + 1)
    finishes_are_in_range(rules, start + [least], 0)
  }
}

proof fn looser_rules_keep_finishes(strict: Rules, loose: Rules, start: [Int], least: Int) {
  require strict.size == loose.size, start.size <= strict.size, 0 <= least <= strict.size
  require every giver in 0..strict.size {
    every recipient in 0..strict.size {
      if strict.allows(giver, recipient) { loose.allows(giver, recipient) }
    }
  }

  decreases (strict.size - start.size, strict.size - least)
  claim finishes(strict, start, least).size <= finishes(loose, start, least).size

  if start.size < strict.size and least < strict.size {
    looser_rules_keep_finishes(strict, loose, start, least + 1)
    looser_rules_keep_finishes(strict, loose, start + [least], 0)
  }
}

// These draws come one after another among the legal ones, and the first has this number.
spec fn are_numbered_from(rules: Rules, number: Int, run: [List<Int>]) -> Bool {
  every at, draw in run { legal_draws(rules).get(number - 1 + at) == draw }
}
