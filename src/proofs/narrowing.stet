// Why a question about some of the legal draws can be put as one about narrower rules.
part of secrets

// The narrow rules differ only in what they allow this giver, and allow nothing more.
spec fn narrows(narrow: Rules, rules: Rules, giver: Int) -> Bool {
  0 <= giver < rules.size == narrow.size and every g in 0..rules.size {
    every r in 0..rules.size {
      narrow.allows(g, r) == (rules.allows(g, r) and (g != giver or narrow.allows(g, r)))
    }
  }
}

proof fn narrowing_filters_draws(narrow: Rules, rules: Rules, giver: Int) {
  require narrows(narrow, rules, giver)
  claim every draw in legal_draws(narrow) {
    draws.is_in_range(rules, draw)
      and draw.size == rules.size
      and narrow.allows(giver, draw[giver])
      and legal_draws(rules).has(draw)
  } by {
    draws.each_listed_draw_is_legal(narrow)
    draws.each_legal_draw_is_listed_once(rules, draw)
  }

  claim every draw in legal_draws(rules) {
    draws.is_in_range(rules, draw)
      and draw.size == rules.size
      and rules.allows(giver, draw[giver])
      and (legal_draws(narrow).has(draw) or not narrow.allows(giver, draw[giver]))
  } by {
    draws.each_legal_draw_is_listed_once(narrow, draw)
  }
}

proof fn barring_tests_forced(rules: Rules, giver: Int, recipient: Int) {
  require 0 <= giver < rules.size, 0 <= recipient < rules.size, legal_draws(rules).size > 0
  claim draws.is_forced(rules, giver, recipient)
    == (legal_draws(rules.barring(giver, recipient)).size == 0)

  narrowing_filters_draws(rules.barring(giver, recipient), rules, giver)
}

proof fn fixing_settles(rules: Rules, giver: Int, drawn: Int, other: Int) {
  require 0 <= giver < rules.size, 0 <= drawn < rules.size, 0 <= other < rules.size
  claim slip_settles(rules, giver, drawn, other) == is_settled(rules.fixing(giver, drawn), other)

  spec fixed = rules.fixing(giver, drawn)
  narrowing_filters_draws(fixed, rules, giver)
  prove (legal_draws(fixed).size > 0) == any draw in legal_draws(rules) { draw.get(giver) == drawn }
}
