// The arithmetic behind the rules in stakes.stet.
part of stakes

// Every conversion is an honest one, and together they're the deal's early investments.
proof fn conversions_match_the_deal(
  closing: Closing,
  round: FundingRound,
  table: CapTable,
  waiting: [EarlyInvestment],
  trial: Int,
) {
  require closing.settles(round, table, waiting)

  spec deal = closing.deal
  claim every it in closing.converted {
    it.conversion.honors(it.investment.terms, closing.price, deal.exact_base(closing.price))
  }

  claim deal.exact_early_worth(trial)
    == closing.converted.sum(it => it.investment.terms.exact_worth(deal.exact_base(trial)))

  prove deal.early == closing.converted.map(it => it.investment.terms)
}

// At the round's price, the capitalization is worth no more than the caps' base, and the whole
// table no more than the post-money, but for the pool's last share.
proof fn the_shares_fit_the_valuation(
  closing: Closing,
  round: FundingRound,
  table: CapTable,
  waiting: [EarlyInvestment],
) {
  require closing.settles(round, table, waiting)
  claim capitalization(closing) * closing.price <= closing.deal.exact_base(closing.price)
  claim (closing.issuance.after.issued - 1) * closing.price < closing.deal.post_money

  (deal, price, after) = (closing.deal, closing.price, closing.issuance.after)
  base = deal.exact_base(price)
  conversions_match_the_deal(closing, round, table, waiting, price)
  prove every it in closing.converted {
    it.conversion.shares * price <= it.investment.terms.exact_worth(base)
  } by {
    it.investment.terms.buys_no_more_than_its_worth(it.conversion.price, price, base)
  }

  scaled_sums(
    closing.converted,
    it => it.conversion.shares,
    price,
    it => it.investment.terms.exact_worth(base),
    1,
  )
  scaled_sums(round.investments, it => it.amount / price, price, it => it.amount, 1)

  sold = closing.converted.sum(it => it.conversion.shares)
    + round.investments.sum(it => it.amount / price)
  if after.held_by(:pool) != deal.pool {
    deal.leaves_room_for_the_pool(price, sold)
    a_least_top_up_fits(
      deal.issued - deal.pool + sold,
      after.issued - 1,
      price,
      deal.post_money,
      whole - deal.pool_target,
    )
  }
}

proof fn a_least_top_up_fits(
  outside_pool: Int,
  total: Int,
  price: Money,
  post_money: Money,
  rest: Int,
) {
  require rest > 0, total * rest < outside_pool * whole
  require outside_pool * price * whole <= post_money * rest
  claim total * price < post_money
}

proof fn a_purchase_is_enough(amount: Money, price: Money, post_money: Money, total: Int) {
  require total * price < post_money
  claim (amount / price + 1) * post_money > amount * total
}

proof fn a_conversion_is_enough(terms: Terms, paid: Money, price: Money, base: Int, shares: Int) {
  require terms.is_better_price(paid, price, base), shares * price <= base
  claim if terms.cap is some(cap) {
    (terms.amount / paid + 1) * cap * paid > terms.amount * shares * (paid - 1)
  }

  if terms.cap is some(cap) { prove shares * (paid - 1) < cap }
}

proof fn scaled_sums<T: Exact>(
  items: [T],
  less: fn(T) -> Int,
  less_factor: Int,
  more: fn(T) -> Int,
  more_factor: Int,
) {
  require every item in items { less(item) * less_factor <= more(item) * more_factor }
  claim items.sum(less) * less_factor <= items.sum(more) * more_factor
}
