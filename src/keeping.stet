// Narrows the rules, so that their draws are just the legal ones that keep the most old gifts.
//
// It works like an auction. Each recipient has a price, and keeping an old gift is worth 1 to its
// giver. A giver may draw only their best buys, and prices go up wherever too many givers are
// crowded together. Every draw pays the same prices in all, so once everyone can have a best buy,
// the draws in which they do are those that keep the most.
part proofs/bidding, proofs/closing

import ./draws { legal_draws }
import ./exclusions { Rules, is_legal, max_people }
import ./matching { Tried }

// Whom a family member had in the draw that's being mended.
pub type OldGift = newcomer | to_leaver | to_member(recipient: Int)

type Prices = [Int; max_people]

// The number of givers who have the same recipient again.
spec fn kept_count(old_gifts: [OldGift], draw: [Int]) -> Int {
  range_list(0, draw.size).count(giver => {
    old_gifts.get(giver) is some(:to_member(last)) and draw.get(giver) == last
  })
}

// No legal draw keeps more of the old gifts than this one.
pub spec fn keeps_most(rules: Rules, old_gifts: [OldGift], draw: [Int]) -> Bool {
  every other in legal_draws(rules) { kept_count(old_gifts, other) <= kept_count(old_gifts, draw) }
}

// The narrow rules' draws are the legal ones that keep the most, each of them once.
pub spec fn leaves_the_best(narrowed: Rules, rules: Rules, old_gifts: [OldGift]) -> Bool {
  legal_draws(narrowed).size > 0
    and (every draw in legal_draws(narrowed) {
      legal_draws(rules).has(draw) and keeps_most(rules, old_gifts, draw)
    })
    and every draw in legal_draws(rules) {
      if keeps_most(rules, old_gifts, draw) { legal_draws(narrowed).count_of(draw) == 1 }
    }
}

// `old_gifts` has one for each giver.
pub fn narrow(rules: Rules, old_gifts: [OldGift]) -> Rules {
  proved require old_gifts.size == rules.size and legal_draws(rules).size > 0
  claim leaves_the_best(result, rules, old_gifts)
  claim terminates

  var prices: Prices = [0; max_people]
  spec var caps = range_list(0, rules.size).map(_ => 1)
  loop {
    // No giver can gain more than their cap. proofs/closing says why that ends the loop.
    invariant are_caps(caps, rules, old_gifts, prices)
    decreases ceiling(caps, prices)

    proof ceiling_is_not_negative(caps, rules, old_gifts, prices)
    narrowed = best_buys(rules, old_gifts, prices)
    :crowded(recipients) = matching.search(narrowed) else {
      proof best_buys_keep_most(narrowed, rules, old_gifts, prices)
      return narrowed
    }

    dearer = raised(prices, recipients)
    proof raising_lowers_the_ceiling(caps, narrowed, rules, old_gifts, prices, dearer, recipients)
    spec caps = lowered(caps, narrowed, recipients)
    prices = dearer
  }
}

fn raised(prices: Prices, recipients: Tried) -> Prices {
  claim is_raised(result, prices, recipients)

  var dearer = prices
  for recipient in 0..max_people {
    if recipients[recipient] { dearer[recipient] += 1 }
  }

  dearer
}

fn best_buys(rules: Rules, old_gifts: [OldGift], prices: Prices) -> Rules {
  proved require old_gifts.size == rules.size
  claim allows_best_buys(result, rules, old_gifts, prices)

  var allowed = [[false; max_people]; max_people]
  for giver in 0..rules.size {
    for recipient in 0..rules.size {
      allowed[giver][recipient] = is_best_buy(rules, old_gifts, prices, giver, recipient)
    }
  }

  Rules { ..rules, allowed }
}

fn is_best_buy(
  rules: Rules,
  old_gifts: [OldGift],
  prices: Prices,
  giver: Int,
  recipient: Int,
) -> Bool {
  require 0 <= giver < old_gifts.size
  claim result == is_best(rules, old_gifts, prices, giver, recipient)

  old_gift = old_gifts[giver]
  rules.allows(giver, recipient) and every other in 0..rules.size {
    not rules.allows(giver, other)
      or gain(old_gift, prices, other) <= gain(old_gift, prices, recipient)
  }
}

fn gain(old_gift: OldGift, prices: Prices, recipient: Int) -> Int {
  (if old_gift == :to_member(recipient) { 1 } else { 0 }) - prices[recipient]
}
