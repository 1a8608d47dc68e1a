// Narrows the rules, so that their draws are just the legal ones that keep the most old gifts.
//
// It works like an auction. Each recipient has a price, and keeping an old gift is worth 1 to its
// giver. A giver may draw only their best buys, and prices go up wherever too many givers are
// crowded together. Every draw pays the same prices in all, so once everyone can have a best buy,
// the draws in which they do are those that keep the most.
import ./draws { legal_draws }
import ./exclusions { Rules, max_people }
import ./matching

// Whom a family member had in the draw that's being mended.
pub type OldGift = newcomer | to_leaver | to_member(recipient: Int)

type Prices = [Int; max_people]

// `old_gifts` has one for each giver.
pub fn narrow(rules: Rules, old_gifts: [OldGift]) -> Rules {
  proved require old_gifts.size == rules.size and legal_draws(rules).size > 0

  var prices: Prices = [0; max_people]
  loop {
    narrowed = best_buys(rules, old_gifts, prices)
    :crowded(recipients) = matching.search(narrowed) else return narrowed
    for recipient in 0..rules.size {
      if recipients[recipient] { prices[recipient] += 1 }
    }
  }
}

fn best_buys(rules: Rules, old_gifts: [OldGift], prices: Prices) -> Rules {
  var allowed = [[false; max_people]; max_people]
  for giver in 0..rules.size {
    for recipient in 0..rules.size {
      allowed[giver][recipient] = is_best_buy(rules, giver, old_gifts[giver], prices, recipient)
    }
  }

  Rules { ..rules, allowed }
}

fn is_best_buy(
  rules: Rules,
  giver: Int,
  old_gift: OldGift,
  prices: Prices,
  recipient: Int,
) -> Bool {
  rules.allows(giver, recipient) and every other in 0..rules.size {
    not rules.allows(giver, other)
      or gain(old_gift, prices, other) <= gain(old_gift, prices, recipient)
  }
}

fn gain(old_gift: OldGift, prices: Prices, recipient: Int) -> Int {
  (if old_gift == :to_member(recipient) { 1 } else { 0 }) - prices[recipient]
}
