// Finds which exclusions to relax when they leave no draw.
part proofs/relaxing

import ./draws { Draws, legal_draws }
import ./exclusions { Exclusion, Headcount, Rules }

// Some exclusions to drop, the draws that there would then be, and how many pairings they'd force.
pub data Remedy { dropped: List<Exclusion>, draw_count: Int, forced_count: Size }

spec fn has_draw(rules: Rules) -> Bool { legal_draws(rules).size > 0 }

fn rules_without(size: Headcount, list: [Exclusion], dropped: [Exclusion]) -> Rules {
  // A pairing is allowed exactly when all that excludes it has been dropped.
  claim result.size == size
  claim every giver in 0..size {
    every recipient in 0..size {
      result.allows(giver, recipient)
        == (giver != recipient
          and list.all(each => dropped.has(each) or not each.forbids(giver, recipient)))
    }
  }

  Rules.of(size, list.filter(exclusion => not dropped.has(exclusion)))
}

// The remedy works, and leaves just as many draws and forced pairings as it says.
spec fn is_accurate(remedy: Remedy, size: Headcount, list: [Exclusion]) -> Bool {
  not remedy.dropped.is_empty()
    and remedy.draw_count > 0
    and remedy.draw_count == legal_draws(rules_without(size, list, remedy.dropped)).size
    and remedy.forced_count == draws.forced_count(rules_without(size, list, remedy.dropped))
}

// Returns none if there's still no draw.
fn try_dropping(size: Headcount, list: [Exclusion], dropped: [Exclusion]) -> Remedy? {
  spec count = legal_draws(rules_without(size, list, dropped)).size
  claim (result is none) == (count == 0)
  claim if result is some(remedy) { remedy.dropped == dropped and remedy.draw_count == count }
  claim if result is some(remedy) {
    remedy.forced_count == draws.forced_count(rules_without(size, list, dropped))
  }

  relaxed = Draws.of(rules_without(size, list, dropped))
  if relaxed.count() == 0 { return none }
  Remedy { dropped, draw_count: relaxed.count(), forced_count: relaxed.forced().size }
}

// How much a family would mind losing an exclusion. Old draws matter least, and households most.
fn importance(exclusion: Exclusion) -> (Int, Int) {
  match exclusion {
    :repeat(year, _) => (0, year)
    :barred(_) => (1, 0)
    :household(_) => (2, 0)
  }
}

// The same order, as NOTES.md gives it.
spec fn matters_no_more(first: Exclusion, second: Exclusion) -> Bool {
  match second {
    :household(_) => true
    :barred(_) => first is not :household(_)
    :repeat(newer, _) => first is :repeat(older, _) and older <= newer
  }
}

// The first gives away fewer secrets, or as many while it drops nothing that matters more.
spec fn may_come_before(first: Remedy, second: Remedy) -> Bool {
  first.forced_count < second.forced_count
    or (first.forced_count == second.forced_count and every lost in first.dropped {
      any other in second.dropped { matters_no_more(lost, other) }
    })
}

spec fn is_best_first(remedies: [Remedy]) -> Bool {
  every later, remedy in remedies {
    every earlier in 0..later { may_come_before(remedies[earlier], remedy) }
  }
}

fn Remedy.sacrifice(self) -> (Int, Int) {
  claim every exclusion in @dropped { importance(exclusion) <= result }
  claim any exclusion in @dropped { importance(exclusion) == result }

  @dropped.map(importance).max() else panic("a family with no draw has to drop something")
}

// Allowing just one more pairing forces it, since every new draw has to use it. So it's also worth
// trying to drop the whole of an earlier year.
fn whole_years(list: [Exclusion]) -> List<List<Exclusion>> {
  var years = Map<Int, List<Exclusion>>()
  for exclusion in list {
    if exclusion is :repeat(year, _) { years.get_or_insert(year, []).push(exclusion) }
  }

  years.values().filter(repeats => repeats.size > 1)
}

// Drops every exclusion, and then puts back each one that still leaves a draw, starting with the
// most important. All that stay dropped are needed, though some other set may be smaller.
fn needed_together(size: Headcount, list: [Exclusion]) -> List<Exclusion> {
  require size >= 2
  claim has_draw(rules_without(size, list, result))

  var kept = List<Exclusion>(), dropped = List<Exclusion>()
  ranked = list.sorted_by(importance)
  proof no_exclusions_leave_a_draw(size)
  for at, exclusion in reverse ranked {
    invariant has_draw(Rules.of(size, kept))
    invariant every done in at..ranked.size { kept.has(ranked[done]) or dropped.has(ranked[done]) }

    kept.push(exclusion)
    if Draws.of(Rules.of(size, kept)).count() == 0 {
      _ = kept.pop()
      dropped.push(exclusion)
    }
  }

  dropped.reverse()
  prove every exclusion in list { kept.has(exclusion) or dropped.has(exclusion) }
  proof draws.looser_rules_keep_a_draw(Rules.of(size, kept), rules_without(size, list, dropped))
  dropped
}

// Returns the ways out for a family that has no draw. Those that force the fewest pairings come
// first, and then those that give up least.
pub fn find(size: Headcount, list: [Exclusion]) -> List<Remedy> {
  proved require size >= 2 and not has_draw(Rules.of(size, list))

  claim not result.is_empty()
  claim every remedy in result { is_accurate(remedy, size, list) }
  claim is_best_first(result)

  // If dropping one exclusion is enough, that's suggested.
  claim every exclusion in list {
    if has_draw(rules_without(size, list, [exclusion])) {
      result.any(remedy => remedy.dropped == [exclusion])
    }
  }

  alone = try_each(size, list, list.map(exclusion => List.filled(1, exclusion)))
  var groups = whole_years(list)
  if alone.is_empty() { groups.push_unique(needed_together(size, list)) }
  best_first(alone + try_each(size, list, groups))
}

// Returns a remedy for each of these groups of exclusions that's enough to drop.
fn try_each(size: Headcount, list: [Exclusion], groups: [List<Exclusion>]) -> List<Remedy> {
  proved require not has_draw(Rules.of(size, list))
  claim every remedy in result { is_accurate(remedy, size, list) }
  claim every group in groups {
    if has_draw(rules_without(size, list, group)) { result.any(remedy => remedy.dropped == group) }
  }

  var remedies = List<Remedy>()
  for group in groups {
    if try_dropping(size, list, group) is some(remedy) { remedies.push(remedy) }
  }

  remedies
}

fn best_first(remedies: [Remedy]) -> List<Remedy> {
  claim is_permutation(result, remedies) and is_best_first(result)

  remedies.sorted_by(remedy => (remedy.forced_count, remedy.sacrifice()))
}
