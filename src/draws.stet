// Counts the legal draws, by a recurrence over the subsets of people who have been drawn.
//
// Givers draw in order, so a subset of k people stands for the point where the first k givers have
// drawn them. The ways to finish from there don't depend on who drew whom.
part tally, proofs/counting, proofs/tallying

import ./exclusions { Pairing, Rules, is_legal, is_legal_start }

// Every legal draw, in order. This is what the claims measure the code against.
pub spec fn legal_draws(rules: Rules) -> [List<Int>] { finishes(rules, [], 0) }

// The legal draws that begin with `start`, in which the next giver draws `least` or someone later.
spec fn finishes(rules: Rules, start: [Int], least: Int) -> [List<Int>] {
  decreases (rules.size - start.size, rules.size - least)

  if start.size >= rules.size { return [start] }
  if least >= rules.size { return [] }
  later = finishes(rules, start, least + 1)
  if rules.allows(start.size, least) and not start.has(least) {
    finishes(rules, start + [least], 0) + later
  } else {
    later
  }
}

// That list has all the legal draws, nothing else, and none of them twice.
pub proof fn each_legal_draw_is_listed_once(rules: Rules, draw: [Int]) {
  claim legal_draws(rules).count_of(draw) == if is_legal(rules, draw) { 1 } else { 0 }

  finishes_lists_once(rules, [], 0, draw)
}

// The same for a proof that takes a draw from the list, and so has no bound on its numbers.
pub proof fn each_listed_draw_is_legal(rules: Rules) {
  claim every draw in legal_draws(rules) { is_in_range(rules, draw) and is_legal(rules, draw) } by {
    finishes_are_in_range(rules, [], 0)
    each_legal_draw_is_listed_once(rules, draw)
  }
}

pub spec fn is_in_range(rules: Rules, draw: [Int]) -> Bool {
  every recipient in draw { 0 <= recipient < rules.size }
}

// Allowing more pairings never loses the last draw.
pub proof fn looser_rules_keep_a_draw(strict: Rules, loose: Rules) {
  require strict.size == loose.size
  require every giver in 0..strict.size {
    every recipient in 0..strict.size {
      if strict.allows(giver, recipient) { loose.allows(giver, recipient) }
    }
  }

  claim if legal_draws(strict).size > 0 { legal_draws(loose).size > 0 }

  looser_rules_keep_finishes(strict, loose, [], 0)
}

// A subset has a bit for each person.
fn has(subset: Int, person: Int) -> Bool {
  0 <= person < exclusions.max_people and (subset >> person) & 1 == 1
}

fn adding(subset: Int, person: Int) -> Int {
  require 0 <= person < exclusions.max_people

  subset | (1 << person)
}

fn can_draw(rules: Rules, giver: Int, recipient: Int, taken: Int) -> Bool {
  rules.allows(giver, recipient) and not has(taken, recipient)
}

// For each subset, `ways` has the number of ways to finish the draw once those people are taken.
pub type Draws { pub readonly rules: Rules, ways: List<Int> }
  claim @ways.size == 1 << @rules.size
  claim every taken in 0..@ways.size {
    @ways[taken] == ways_to_finish(@rules, taken.count_ones(), taken, 0)
  }

pub fn Draws.of(rules: Rules) -> Draws {
  claim result.rules == rules

  var ways = List.filled(1 << rules.size, 0)
  for taken in reverse 0..1 << rules.size {
    // Adding a person makes a larger number, so the entries that this one needs are filled in.
    invariant every done in taken..ways.size {
      ways[done] == ways_to_finish(rules, done.count_ones(), done, 0)
    }

    ways[taken] = add_up_ways(rules, ways, taken)
  }

  Draws { rules, ways }
}

// One step of the recurrence. It reads only the entries of larger subsets.
fn add_up_ways(rules: Rules, ways: [Int], taken: Int) -> Int {
  proved require 0 <= taken < ways.size and ways.size == 1 << rules.size
  proved require every done in taken + 1..ways.size {
    ways[done] == ways_to_finish(rules, done.count_ones(), done, 0)
  }

  claim result == ways_to_finish(rules, taken.count_ones(), taken, 0)

  giver = taken.count_ones()
  if giver >= rules.size { return 1 }
  var total = 0
  for recipient in 0..rules.size {
    invariant total + ways_to_finish(rules, giver, taken, recipient)
      == ways_to_finish(rules, giver, taken, 0)

    if can_draw(rules, giver, recipient, taken) {
      proof adding_grows(rules.size, taken, recipient)
      total += ways[adding(taken, recipient)]
    }
  }

  total
}

pub fn Draws.count(self) -> Int {
  claim result == legal_draws(@rules).size

  proof ways_count_finishes(@rules, [], 0, 0)
  @ways[0]
}

// Returns the draw with this number. They're numbered from 1.
pub fn Draws.pick(self, number: Int) -> List<Int> {
  require 1 <= number <= @count()
  claim result == legal_draws(@rules)[number - 1]
  claim is_legal(@rules, result)
  claim never panics
  claim terminates

  var draw = List<Int>(), taken = 0, to_skip = number - 1
  for giver in 0..@rules.size {
    invariant draw.size == giver and taken.count_ones() == giver
    invariant finishes(@rules, draw, 0).get(to_skip) == legal_draws(@rules)[number - 1]

    recipient = @next_recipient(proof_only(draw), taken, edit to_skip)
    proof adding_grows(@rules.size, taken, recipient)
    draw.push(recipient)
    taken = adding(taken, recipient)
  }

  proof each_legal_draw_is_listed_once(@rules, draw)
  draw
}

// Each recipient that's open to the next giver has a run of the remaining draws. This passes over
// whole runs while it can, and leaves `to_skip` as a position in the run that it stops at.
fn Draws.next_recipient(self, start: ProofOnly<List<Int>>, taken: Int, edit to_skip: Int) -> Int {
  proved require is_subset_of(@rules, start, taken)
  proved require taken.count_ones() == start.size < @rules.size
  proved require 0 <= to_skip < finishes(@rules, start, 0).size
  claim can_draw(@rules, start.size, result, taken)
  claim finishes(@rules, start + [result], 0).get(to_skip)
    == finishes(@rules, start, 0)[old to_skip]

  giver = taken.count_ones()
  spec wanted = finishes(@rules, start, 0)[to_skip]
  var recipient = 0
  loop {
    invariant 0 <= recipient < @rules.size
    invariant finishes(@rules, start, recipient).get(to_skip) == wanted

    if can_draw(@rules, giver, recipient, taken) {
      proof adding_grows(@rules.size, taken, recipient)
      proof ways_count_finishes(@rules, start + [recipient], adding(taken, recipient), 0)
      run = @ways[adding(taken, recipient)]
      if to_skip < run { return recipient }
      to_skip -= run
    }

    recipient += 1
  }
}

// Returns the number that picks this draw, by counting the draws that come before it.
pub fn Draws.number_of(self, draw: [Int]) -> Int {
  proved require is_legal(@rules, draw)
  claim legal_draws(@rules).get(result - 1) == draw

  var taken = 0, number = 1
  for giver, recipient in draw {
    invariant is_subset_of(@rules, draw[..giver], taken) and taken.count_ones() == giver
    invariant are_numbered_from(@rules, number, finishes(@rules, draw[..giver], 0))

    for earlier in 0..recipient {
      invariant are_numbered_from(@rules, number, finishes(@rules, draw[..giver], earlier))

      if can_draw(@rules, giver, earlier, taken) {
        proof adding_grows(@rules.size, taken, earlier)
        proof ways_count_finishes(@rules, draw[..giver] + [earlier], adding(taken, earlier), 0)
        number += @ways[adding(taken, earlier)]
      }
    }

    proof adding_grows(@rules.size, taken, recipient)
    prove draw[..giver + 1] == draw[..giver] + [recipient]
    taken = adding(taken, recipient)
  }

  number
}

// Each legal draw is picked by some number.
pub proof fn each_legal_draw_has_a_number(draws: Draws, draw: [Int]) {
  require is_legal(draws.rules, draw)
  claim any number in 1..draws.count() + 1 { legal_draws(draws.rules)[number - 1] == draw }

  each_legal_draw_is_listed_once(draws.rules, draw)
}

// No draw is picked by two numbers.
pub proof fn numbers_pick_different_draws(draws: Draws, first: Int, second: Int) {
  require 1 <= first < second <= draws.count()
  claim draws.pick(first) != draws.pick(second)

  each_legal_draw_is_listed_once(draws.rules, draws.pick(first))
}
