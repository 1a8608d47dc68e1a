// Why the tally is exact. For each giver g and recipient r, a draw that pairs them is either
// tallied already, or still pending at a subset that hasn't been visited.
part of draws

// Of the draws that `ways_to_finish` counts, those in which g has yet to draw, and draws r.
spec fn ways_with(rules: Rules, giver: Int, taken: Int, least: Int, g: Int, r: Int) -> Int {
  require 0 <= taken < 1 << exclusions.max_people, 0 <= giver <= 64, 0 <= least <= rules.size
  decreases (rules.size - giver, rules.size - least)
  claim if giver > g { result == 0 }

  if giver >= rules.size or least >= rules.size { return 0 }
  later = ways_with(rules, giver, taken, least + 1, g, r)
  if not can_draw(rules, giver, least, taken) { return later }
  next = adding(taken, least)
  if giver == g and least == r {
    ways_to_finish(rules, giver + 1, next, 0) + later
  } else {
    ways_with(rules, giver + 1, next, 0, g, r) + later
  }
}

proof fn finishes_keep_start(rules: Rules, start: [Int], least: Int, g: Int, r: Int) {
  require 0 <= g < start.size <= rules.size, 0 <= least <= rules.size
  decreases (rules.size - start.size, rules.size - least)
  claim finishes(rules, start, least).count(draw => draw.get(g) == r)
    == if start[g] == r { finishes(rules, start, least).size } else { 0 }

  if start.size < rules.size and least < rules.size {
    finishes_keep_start(rules, start, least + 1, g, r)
    finishes_keep_start(rules, start + [least], 0, g, r)
  }
}

proof fn ways_with_count_finishes(
  rules: Rules,
  start: [Int],
  taken: Int,
  least: Int,
  g: Int,
  r: Int,
) {
  require is_subset_of(rules, start, taken), start.size <= g < rules.size, 0 <= least <= rules.size
  decreases (rules.size - start.size, rules.size - least)
  claim ways_with(rules, start.size, taken, least, g, r)
    == finishes(rules, start, least).count(draw => draw.get(g) == r)

  if least < rules.size {
    ways_with_count_finishes(rules, start, taken, least + 1, g, r)
    if can_draw(rules, start.size, least, taken) {
      adding_grows(rules.size, taken, least)
      if start.size < g {
        ways_with_count_finishes(rules, start + [least], adding(taken, least), 0, g, r)
      } else {
        ways_count_finishes(rules, start + [least], adding(taken, least), 0)
        finishes_keep_start(rules, start + [least], 0, g, r)
      }
    }
  }
}

// The draws that pair g with r, and are waiting at the subsets from `first` on.
spec fn pending(rules: Rules, reaching: [Int], first: Int, g: Int, r: Int) -> Int {
  require 0 <= first <= reaching.size <= 1 << exclusions.max_people
  decreases reaching.size - first

  if first == reaching.size { return 0 }
  reaching[first] * ways_with(rules, first.count_ones(), first, 0, g, r)
    + pending(rules, reaching, first + 1, g, r)
}

proof fn none_pending(rules: Rules, reaching: [Int], first: Int, g: Int, r: Int) {
  require 0 <= first <= reaching.size <= 1 << exclusions.max_people
  require every taken in first..reaching.size { reaching[taken] == 0 }
  decreases reaching.size - first
  claim pending(rules, reaching, first, g, r) == 0

  if first < reaching.size { none_pending(rules, reaching, first + 1, g, r) }
}

proof fn all_pending_at_first(rules: Rules, reaching: [Int]) {
  require reaching.size == 1 << rules.size, reaching[0] == 1
  require every taken in 1..reaching.size { reaching[taken] == 0 }
  claim every g in 0..rules.size {
    every r in 0..rules.size { pending(rules, reaching, 0, g, r) == draws_with(rules, g, r) }
  } by {
    none_pending(rules, reaching, 1, g, r)
    ways_with_count_finishes(rules, [], 0, 0, g, r)
  }
}

proof fn pending_grows(
  rules: Rules,
  reaching: [Int],
  first: Int,
  at: Int,
  more: Int,
  g: Int,
  r: Int,
) {
  require 0 <= first <= reaching.size <= 1 << exclusions.max_people, 0 <= at < reaching.size
  decreases reaching.size - first
  claim pending(rules, reaching.with_item_at(at, reaching[at] + more), first, g, r)
    == pending(rules, reaching, first, g, r)
      + if at >= first { more * ways_with(rules, at.count_ones(), at, 0, g, r) } else { 0 }

  if first < reaching.size { pending_grows(rules, reaching, first + 1, at, more, g, r) }
}

// The draws that make one choice at a subset are tallied if it's the pairing, and otherwise become
// pending at the next subset.
proof fn choice_moves_pending(
  rules: Rules,
  reaching: [Int],
  taken: Int,
  recipient: Int,
  arrivals: Int,
) {
  require 0 <= taken < reaching.size, reaching.size == 1 << rules.size, 0 <= recipient < rules.size
  require can_draw(rules, taken.count_ones(), recipient, taken)

  spec giver = taken.count_ones()
  spec next = adding(taken, recipient)
  claim next < reaching.size
  claim every g in 0..rules.size {
    every r in 0..rules.size {
      pending(rules, reaching, taken + 1, g, r)
          + arrivals * ways_with(rules, giver, taken, recipient, g, r)
        == pending(rules, reaching.with_item_at(next, reaching[next] + arrivals), taken + 1, g, r)
          + arrivals * ways_with(rules, giver, taken, recipient + 1, g, r)
          + if g == giver and r == recipient {
            arrivals * ways_to_finish(rules, giver + 1, next, 0)
          } else {
            0
          }
    }
  } by {
    adding_grows(rules.size, taken, recipient)
    pending_grows(rules, reaching, taken + 1, next, arrivals, g, r)
  }
}
