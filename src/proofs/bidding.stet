// Why the draws of best buys are those that keep the most old gifts, whatever the prices are.
part of keeping

spec fn worth(old_gifts: [OldGift], giver: Int, recipient: Int) -> Int {
  if old_gifts.get(giver) is some(:to_member(last)) and last == recipient { 1 } else { 0 }
}

spec fn price(prices: Prices, recipient: Int) -> Int { prices.get(recipient) else 0 }

spec fn net(old_gifts: [OldGift], prices: Prices, giver: Int, recipient: Int) -> Int {
  worth(old_gifts, giver, recipient) - price(prices, recipient)
}

spec fn is_best(
  rules: Rules,
  old_gifts: [OldGift],
  prices: Prices,
  giver: Int,
  recipient: Int,
) -> Bool {
  rules.allows(giver, recipient) and every other in 0..rules.size {
    if rules.allows(giver, other) {
      net(old_gifts, prices, giver, other) <= net(old_gifts, prices, giver, recipient)
    }
  }
}

spec fn allows_best_buys(
  narrowed: Rules,
  rules: Rules,
  old_gifts: [OldGift],
  prices: Prices,
) -> Bool {
  narrowed.size == rules.size and every giver in 0..rules.size {
    every recipient in 0..rules.size {
      narrowed.allows(giver, recipient) == is_best(rules, old_gifts, prices, giver, recipient)
    }
  }
}

spec fn net_in(old_gifts: [OldGift], prices: Prices, draw: [Int], giver: Int) -> Int {
  net(old_gifts, prices, giver, draw.get(giver) else 0)
}

spec fn total_net(old_gifts: [OldGift], prices: Prices, draw: [Int]) -> Int {
  range_list(0, draw.size).sum(giver => net_in(old_gifts, prices, draw, giver))
}

spec fn total_price(prices: Prices, size: Int) -> Int {
  range_list(0, size).sum(person => price(prices, person))
}

proof fn net_is_kept_less_paid(old_gifts: [OldGift], prices: Prices, draw: [Int]) {
  claim total_net(old_gifts, prices, draw)
    == kept_count(old_gifts, draw) - draw.sum(person => price(prices, person))
}

// Everyone is drawn once, so every draw pays the same in all.
proof fn draws_pay_the_same(rules: Rules, old_gifts: [OldGift], prices: Prices, draw: [Int]) {
  require is_legal(rules, draw)
  claim total_net(old_gifts, prices, draw)
    == kept_count(old_gifts, draw) - total_price(prices, rules.size)

  exclusions.nobody_is_left_out(rules, draw)
  prove is_permutation(draw, range_list(0, rules.size))
  permutation_sum(draw, range_list(0, rules.size), person => price(prices, person))
  net_is_kept_less_paid(old_gifts, prices, draw)
}

// No giver gains more in the other draw, so it keeps as many only if none gains less.
proof fn best_buys_win(
  narrowed: Rules,
  rules: Rules,
  old_gifts: [OldGift],
  prices: Prices,
  best: [Int],
  other: [Int],
) {
  require allows_best_buys(narrowed, rules, old_gifts, prices)
  require is_legal(narrowed, best), is_legal(rules, other)
  claim kept_count(old_gifts, other) <= kept_count(old_gifts, best)
  claim if kept_count(old_gifts, other) == kept_count(old_gifts, best) { is_legal(narrowed, other) }

  draws_pay_the_same(narrowed, old_gifts, prices, best)
  draws_pay_the_same(rules, old_gifts, prices, other)
  prove every giver in 0..rules.size {
    net_in(old_gifts, prices, other, giver) <= net_in(old_gifts, prices, best, giver)
  }

  prove total_net(old_gifts, prices, other) <= total_net(old_gifts, prices, best)
  prove every giver in 0..rules.size {
    if total_net(old_gifts, prices, other) == total_net(old_gifts, prices, best) {
      net_in(old_gifts, prices, other, giver) == net_in(old_gifts, prices, best, giver)
    }
  }
}

proof fn best_buys_keep_most(narrowed: Rules, rules: Rules, old_gifts: [OldGift], prices: Prices) {
  require allows_best_buys(narrowed, rules, old_gifts, prices), legal_draws(narrowed).size > 0
  claim leaves_the_best(narrowed, rules, old_gifts)

  draws.each_listed_draw_is_legal(rules)
  draws.each_listed_draw_is_legal(narrowed)
  prove every best in legal_draws(narrowed) {
    legal_draws(rules).has(best) and keeps_most(rules, old_gifts, best)
  } by {
    draws.each_legal_draw_is_listed_once(rules, best)
    prove every other in legal_draws(rules) {
      kept_count(old_gifts, other) <= kept_count(old_gifts, best)
    } by {
      best_buys_win(narrowed, rules, old_gifts, prices, best, other)
    }
  }

  prove every draw in legal_draws(rules) {
    if keeps_most(rules, old_gifts, draw) { legal_draws(narrowed).count_of(draw) == 1 }
  } by {
    best_buys_win(narrowed, rules, old_gifts, prices, legal_draws(narrowed)[0], draw)
  }
}
