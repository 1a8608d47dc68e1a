// Why the auction ends. Each giver has a cap on what they can gain, and the caps and the prices add
// up to a ceiling on the gifts that a draw can keep. Every round lowers it.
part of keeping

spec fn are_caps(caps: [Int], rules: Rules, old_gifts: [OldGift], prices: Prices) -> Bool {
  caps.size == rules.size and every giver in 0..rules.size {
    every recipient in 0..rules.size {
      if rules.allows(giver, recipient) { net(old_gifts, prices, giver, recipient) <= caps[giver] }
    }
  }
}

spec fn ceiling(caps: [Int], prices: Prices) -> Int {
  range_list(0, caps.size).sum(giver => caps.get(giver) else 0) + total_price(prices, caps.size)
}

proof fn ceiling_is_not_negative(caps: [Int], rules: Rules, old_gifts: [OldGift], prices: Prices) {
  require are_caps(caps, rules, old_gifts, prices), legal_draws(rules).size > 0
  claim ceiling(caps, prices) >= 0

  spec draw = legal_draws(rules)[0]
  draws.each_listed_draw_is_legal(rules)
  draws_pay_the_same(rules, old_gifts, prices, draw)
  sum_le(
    range_list(0, rules.size),
    giver => net_in(old_gifts, prices, draw, giver),
    giver => caps.get(giver) else 0,
  )
}

spec fn is_raised(dearer: Prices, prices: Prices, recipients: Tried) -> Bool {
  every person in 0..max_people {
    dearer[person] == prices[person] + if recipients[person] { 1 } else { 0 }
  }
}

// A giver whose best buys have all gone up can gain 1 less.
spec fn lowered(caps: [Int], narrowed: Rules, recipients: Tried) -> [Int] {
  range_list(0, caps.size).map(giver => {
    (caps.get(giver) else 0)
      - if matching.has_tried_all(narrowed, giver, recipients) { 1 } else { 0 }
  })
}

proof fn raising_lowers_the_ceiling(
  caps: [Int],
  narrowed: Rules,
  rules: Rules,
  old_gifts: [OldGift],
  prices: Prices,
  dearer: Prices,
  recipients: Tried,
) {
  require are_caps(caps, rules, old_gifts, prices),
    allows_best_buys(narrowed, rules, old_gifts, prices)
  require matching.is_crowded(narrowed, recipients), is_raised(dearer, prices, recipients)

  spec lower = lowered(caps, narrowed, recipients)
  claim are_caps(lower, rules, old_gifts, dearer)
  claim ceiling(lower, dearer) < ceiling(caps, prices)

  spec people = range_list(0, rules.size)
  prove total_price(dearer, rules.size)
    == total_price(prices, rules.size) + people.count(person => recipients.get(person) == true)
  prove people.sum(giver => lower.get(giver) else 0)
    == people.sum(giver => caps.get(giver) else 0)
      - people.count(giver => matching.has_tried_all(narrowed, giver, recipients))
}
