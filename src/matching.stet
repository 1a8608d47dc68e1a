// Finds one legal draw without counting them, which is quick enough to do thousands of times.
//
// Givers join one at a time. A giver may take a recipient from someone who can then find another.
part proofs/crowding

import ./draws { legal_draws }
import ./exclusions { Rules, is_legal, is_legal_start, max_people }

// Stands in for the recipient of the one giver who has none yet.
const nobody = -1

// A flag for each recipient.
pub type Tried = [Bool; max_people]

pub type Outcome =
  | found(draw: List<Int>)
  // There's no draw, since more givers may draw only from these recipients than there are of them.
  | crowded(recipients: Tried)

// Returns none if there's no legal draw.
pub fn any_draw(rules: Rules) -> List<Int>? {
  claim if result is some(draw) { is_legal(rules, draw) }
  claim (result is none) == (legal_draws(rules).size == 0)

  if search(rules) is :found(draw) { draw } else { none }
}

pub fn search(rules: Rules) -> Outcome {
  claim if result is :found(draw) { is_legal(rules, draw) }
  claim (result is :crowded(_)) == (legal_draws(rules).size == 0)
  claim if result is :crowded(recipients) { is_crowded(rules, recipients) }
  claim terminates

  var draw = List<Int>()
  for giver in 0..rules.size {
    // The givers who have joined so far all have a recipient.
    invariant draw.size == giver and is_legal_start(rules, draw)

    draw.push(nobody)
    var tried: Tried = [false; max_people]
    if not find_recipient(rules, giver, edit draw, edit tried) {
      proof a_dead_end_leaves_no_draw(rules, draw, giver, tried)
      proof a_dead_end_is_crowded(rules, draw, giver, tried)
      return :crowded(tried)
    }
  }

  proof draws.each_legal_draw_is_listed_once(rules, draw)
  :found(draw)
}

// Finds the giver a recipient who hasn't been tried, moving other givers as needed. Returns false,
// with the draw as it was, if there's none.
fn find_recipient(rules: Rules, giver: Int, edit draw: List<Int>, edit tried: Tried) -> Bool {
  proved require is_legal_but_for(rules, draw, giver)
  decreases untried_count(rules, tried)
  claim draw.size == (old draw).size
  claim if result { is_legal_start(rules, draw) }
  claim if not result {
    draw == old draw
      and has_tried_all(rules, giver, tried)
      and is_dead_end(rules, draw, old tried, tried)
  }

  for recipient in 0..rules.size {
    invariant draw == old draw and is_dead_end(rules, draw, old tried, tried)

    if tried[recipient] or not rules.allows(giver, recipient) { continue }
    tried[recipient] = true
    proof trying_uses_one_up(rules, old tried, tried, recipient)
    holder = draw.find(recipient) else {
      draw[giver] = recipient
      return true
    }

    draw.swap(giver, holder)
    if find_recipient(rules, holder, edit draw, edit tried) { return true }
    draw.swap(giver, holder)
  }

  false
}
