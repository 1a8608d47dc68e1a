// Finds whose gifts a giver could work out from their own slip, if they know the exclusions.
part proofs/narrowing

import ./draws { legal_draws }
import ./exclusions { Rules }
import ./matching { any_draw }

// The other's gift isn't forced, but someone whom the giver can draw would settle it.
pub spec fn could_work_out(rules: Rules, giver: Int, other: Int) -> Bool {
  other != giver
    and not is_settled(rules, other)
    and any drawn in 0..rules.size { slip_settles(rules, giver, drawn, other) }
}

spec fn is_settled(rules: Rules, giver: Int) -> Bool {
  any recipient in 0..rules.size { draws.is_forced(rules, giver, recipient) }
}

// The giver can draw this person, and the other has the same recipient whenever they do.
spec fn slip_settles(rules: Rules, giver: Int, drawn: Int, other: Int) -> Bool {
  any recipient in 0..rules.size { slip_implies(rules, giver, drawn, other, recipient) }
}

spec fn slip_implies(rules: Rules, giver: Int, drawn: Int, other: Int, recipient: Int) -> Bool {
  (any draw in legal_draws(rules) { draw.get(giver) == drawn })
    and every draw in legal_draws(rules) {
      if draw.get(giver) == drawn { draw.get(other) == recipient }
    }
}

// Returns the people whose gifts this giver could work out, in the family's order.
pub fn revealed_to(rules: Rules, giver: Int) -> List<Int> {
  require 0 <= giver < rules.size
  claim result == range_list(0, rules.size).filter(other => could_work_out(rules, giver, other))

  var revealed = List<Int>()
  for other in 0..rules.size {
    if is_revealed(rules, giver, other) { revealed.push(other) }
  }

  revealed
}

fn is_revealed(rules: Rules, giver: Int, other: Int) -> Bool {
  require 0 <= giver < rules.size, 0 <= other < rules.size
  claim result == could_work_out(rules, giver, other)

  if other == giver or has_one_recipient(rules, other) { return false }
  for drawn in 0..rules.size {
    proof fixing_settles(rules, giver, drawn, other)
    if has_one_recipient(rules.fixing(giver, drawn), other) { return true }
  }

  false
}

// There's a legal draw, and none that gives this giver someone else.
fn has_one_recipient(rules: Rules, giver: Int) -> Bool {
  require 0 <= giver < rules.size
  claim result == is_settled(rules, giver)

  draw = any_draw(rules) else return false
  proof draws.each_legal_draw_is_listed_once(rules, draw)
  proof barring_tests_forced(rules, giver, draw[giver])
  any_draw(rules.barring(giver, draw[giver])) is none
}
