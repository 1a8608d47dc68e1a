// Why a search that fails shows that there's no draw: it has found some givers who, between them,
// may draw fewer people than there are of them.
part of matching

// This giver has nobody, and the others' recipients are all allowed and all different.
spec fn is_legal_but_for(rules: Rules, draw: [Int], giver: Int) -> Bool {
  0 <= giver < draw.size <= rules.size
    and draw[giver] == nobody
    and (every other in 0..draw.size { other == giver or rules.allows(other, draw[other]) })
    and every one in 0..draw.size {
      every other in 0..draw.size { one == other or draw[one] != draw[other] }
    }
}

pub spec fn has_tried_all(rules: Rules, giver: Int, tried: Tried) -> Bool {
  every recipient in 0..rules.size {
    if rules.allows(giver, recipient) { tried[recipient] }
  }
}

// Each recipient who's been tried since `before` is held by a giver who has nobody left to try.
spec fn is_dead_end(rules: Rules, draw: [Int], before: Tried, tried: Tried) -> Bool {
  every recipient in 0..rules.size {
    if before[recipient] {
      tried[recipient]
    } else {
      not tried[recipient] or any holder in 0..draw.size {
        draw[holder] == recipient and has_tried_all(rules, holder, tried)
      }
    }
  }
}

proof fn a_dead_end_leaves_no_draw(rules: Rules, draw: [Int], giver: Int, tried: Tried) {
  require is_legal_but_for(rules, draw, giver), has_tried_all(rules, giver, tried)
  require is_dead_end(rules, draw, [false; max_people], tried)
  claim legal_draws(rules).size == 0

  if legal_draws(rules).first() is some(legal) {
    draws.each_listed_draw_is_legal(rules)

    // In a legal draw, each stuck giver would have the recipient that another stuck giver holds
    // now. No two would have the same, and the giver who holds nobody would be left over.
    prove every one in 0..draw.size {
      if is_stuck(draw, giver, tried, one) { tried[legal[one]] and draw.has(legal[one]) }
    }

    pigeonhole_in_range(
      range_list(0, draw.size),
      one => if is_stuck(draw, giver, tried, one) {
        draw.find(legal.get(one) else nobody) else one
      } else {
        one
      },
      0,
      draw.size,
    )
  }
}

spec fn is_stuck(draw: [Int], giver: Int, tried: Tried, one: Int) -> Bool {
  one == giver or (draw.get(one) is some(recipient) and tried.get(recipient) == true)
}

// More givers may draw only from these recipients than there are of them.
pub spec fn is_crowded(rules: Rules, recipients: Tried) -> Bool {
  range_list(0, rules.size).count(giver => has_tried_all(rules, giver, recipients))
    > range_list(0, rules.size).count(person => recipients.get(person) == true)
}

// Each recipient who's been tried has a stuck giver of their own, and so has `nobody`.
proof fn a_dead_end_is_crowded(rules: Rules, draw: [Int], giver: Int, tried: Tried) {
  require is_legal_but_for(rules, draw, giver), has_tried_all(rules, giver, tried)
  require is_dead_end(rules, draw, [false; max_people], tried)
  claim is_crowded(rules, tried)

  spec held = range_list(0, rules.size).filter(person => tried.get(person) == true) + [nobody]
  spec stuck = range_list(0, rules.size).filter(one => has_tried_all(rules, one, tried))
  prove every person in held { draw.find(person) is some(holder) and stuck.has(holder) }
  prove held.all_distinct(person => person)
  pigeonhole(held, person => draw.find(person) else nobody, stuck)
}

spec fn untried_count(rules: Rules, tried: Tried) -> Int {
  range_list(0, rules.size).count(person => tried.get(person) == false)
}

proof fn trying_uses_one_up(rules: Rules, before: Tried, after: Tried, recipient: Int) {
  require 0 <= recipient < rules.size, not before[recipient], after[recipient]
  require every person in 0..rules.size {
    if before[person] { after[person] }
  }

  claim untried_count(rules, after) < untried_count(rules, before)
}
