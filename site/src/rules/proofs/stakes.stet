// The arithmetic behind the rules in stakes.stet.
part of stakes

proof fn nobody_gets_too_little(
  closing: Closing,
  round: FundingRound,
  table: CapTable,
  waiting: [EarlyInvestment],
) {
  require closing.settles(round, table, waiting)
  claim new_investors_get_enough(closing, round)
  claim capped_investors_get_enough(closing)

  (deal, price, total) = (closing.deal, closing.price, closing.issuance.after.issued)
  base = deal.exact_base(price)
  the_shares_fit_the_valuation(closing, round, table, waiting)
  prove every it in round.investments {
    (it.amount / price + 1) * deal.post_money > it.amount * (total - 1)
  } by {
    a_purchase_is_enough(it.amount, price, deal.post_money, total - 1)
  }

  prove every it in closing.converted {
    if it.investment.terms.cap is some(cap) {
      (it.conversion.shares + 1) * cap * it.conversion.price
        > it.investment.terms.amount * capitalization(closing) * (it.conversion.price - 1)
    }
  } by {
    a_conversion_is_enough(
      it.investment.terms,
      it.conversion.price,
      price,
      base,
      capitalization(closing),
    )
  }
}

// Every conversion is an honest one, and together they're the deal's early investments.
proof fn conversions_match_the_deal(
  closing: Closing,
  round: FundingRound,
  table: CapTable,
  waiting: [EarlyInvestment],
  trial: Int,
) {
  require closing.settles(round, table, waiting)

  spec deal = closing.deal
  claim every it in closing.converted {
    it.conversion.honors(it.investment.terms, closing.price, deal.exact_base(closing.price))
  }

  claim deal.exact_early_worth(trial)
    == closing.converted.sum(it => it.investment.terms.exact_worth(deal.exact_base(trial)))

  prove deal.early == closing.converted.map(it => it.investment.terms)
}

// At the round's price, the capitalization is worth no more than the caps' base, and the whole
// table no more than the post-money, but for the pool's last share.
proof fn the_shares_fit_the_valuation(
  closing: Closing,
  round: FundingRound,
  table: CapTable,
  waiting: [EarlyInvestment],
) {
  require closing.settles(round, table, waiting)
  claim capitalization(closing) * closing.price <= closing.deal.exact_base(closing.price)
  claim (closing.issuance.after.issued - 1) * closing.price < closing.deal.post_money

  (deal, price, after) = (closing.deal, closing.price, closing.issuance.after)
  base = deal.exact_base(price)
  conversions_match_the_deal(closing, round, table, waiting, price)
  prove every it in closing.converted {
    it.conversion.shares * price <= it.investment.terms.exact_worth(base)
  } by {
    it.investment.terms.buys_no_more_than_its_worth(it.conversion.price, price, base)
  }

  scaled_sums(
    closing.converted,
    it => it.conversion.shares,
    price,
    it => it.investment.terms.exact_worth(base),
    1,
  )

  sold = closing.converted.sum(it => it.conversion.shares)
    + round.investments.sum(it => it.amount / price)
  if after.held_by(:pool) != deal.pool {
    // The pool was topped up, and so was short of its target before its last share.
    deal.leaves_room_for_the_pool(price, sold)
    a_least_top_up_fits(
      deal.issued - deal.pool + sold,
      after.issued - 1,
      price,
      deal.post_money,
      whole - deal.pool_target,
    )
  }
}

proof fn a_least_top_up_fits(
  outside_pool: Int,
  total: Int,
  price: Money,
  post_money: Money,
  rest: Int,
) {
  require rest > 0, total * rest < outside_pool * whole
  require outside_pool * price * whole <= post_money * rest
  claim total * price < post_money
}

proof fn a_purchase_is_enough(amount: Money, price: Money, post_money: Money, total: Int) {
  require total * price < post_money
  claim (amount / price + 1) * post_money > amount * total
}

proof fn a_conversion_is_enough(terms: Terms, paid: Money, price: Money, base: Int, shares: Int) {
  require terms.is_better_price(paid, price, base), shares * price <= base
  claim if terms.cap is some(cap) {
    (terms.amount / paid + 1) * cap * paid > terms.amount * shares * (paid - 1)
  }

  if terms.cap is some(cap) { prove shares * (paid - 1) < cap }
}

proof fn no_part_is_too_large(
  closing: Closing,
  round: FundingRound,
  table: CapTable,
  waiting: [EarlyInvestment],
  lowest: Money,
) {
  require closing.settles(round, table, waiting), nobody_pays_under(closing, lowest)
  claim new_investors_get_no_more(closing, round, lowest)
  claim caps_give_no_more(closing, lowest)

  (deal, price) = (closing.deal, closing.price)
  base = deal.exact_base(price)
  rest = whole - deal.pool_target
  investors = closing.converted.size + round.investments.size
  full_total = closing.issuance.after.issued * rest + investors * whole
  full_capitalization = capitalization(closing) + closing.converted.size
  the_shares_fill_the_valuation(closing, round, table, waiting, lowest)

  prove every it in round.investments {
    (it.amount / price) * (deal.post_money * rest) * (lowest - 1)
      <= it.amount * full_total * (lowest + 1)
  } by {
    a_part_is_no_larger(
      it.amount / price,
      it.amount,
      deal.post_money * rest,
      deal.post_money * rest,
      full_total,
      price,
      lowest,
    )
  }

  prove every it in closing.converted {
    if it.conversion.basis == :cap and it.investment.terms.cap is some(cap) {
      it.conversion.shares * cap * (lowest - 1)
        <= it.investment.terms.amount * full_capitalization * (lowest + 1)
    }
  } by {
    a_cap_gives_no_more(
      it.investment.terms, it.conversion, price, base, full_capitalization, lowest,
    )
  }
}

// A price one millionth higher doesn't fit. So with a share more for each investor, and room for
// the rounding of prices, the capitalization is worth the caps' base and the table the post-money.
proof fn the_shares_fill_the_valuation(
  closing: Closing,
  round: FundingRound,
  table: CapTable,
  waiting: [EarlyInvestment],
  lowest: Money,
) {
  require closing.settles(round, table, waiting), nobody_pays_under(closing, lowest)

  spec deal = closing.deal
  spec price = closing.price
  spec rest = whole - deal.pool_target
  spec investors = closing.converted.size + round.investments.size
  spec generous = price * (lowest + 1)
  claim deal.exact_base(price) * (lowest - 1)
    <= (capitalization(closing) + closing.converted.size) * generous
  claim (deal.post_money * rest) * (lowest - 1)
    <= (closing.issuance.after.issued * rest + investors * whole) * generous

  (base, next_base) = (deal.exact_base(price), deal.exact_base(price + 1))
  conversions_match_the_deal(closing, round, table, waiting, price + 1)
  the_base_grows_no_faster_than_the_price(deal, price)
  prove every it in closing.converted {
    it.investment.terms.exact_worth(next_base) * (lowest - 1)
      <= (it.conversion.shares + 1) * generous
  } by {
    a_share_more_covers_a_conversion(
      it.investment.terms, it.conversion.price, price, base, next_base, lowest,
    )
  }

  scaled_sums(
    closing.converted,
    it => it.investment.terms.exact_worth(next_base),
    lowest - 1,
    it => it.conversion.shares + 1,
    generous,
  )
  prove every it in round.investments {
    it.amount * (lowest - 1) <= (it.amount / price + 1) * generous
  } by {
    a_share_more_covers_a_purchase(it.amount, price, lowest)
  }

  scaled_sums(round.investments, it => it.amount, lowest - 1, it => it.amount / price + 1, generous)

  converted = closing.converted.sum(it => it.conversion.shares) + closing.converted.size
  bought = round.investments.sum(it => it.amount / price) + round.investments.size
  prove closing.converted.sum(it => it.conversion.shares + 1) == converted
  prove round.investments.sum(it => it.amount / price + 1) == bought
  the_next_price_overflows(
    deal,
    price,
    lowest,
    converted,
    bought,
    closing.issuance.after.issued * rest + investors * whole,
  )
}

proof fn the_base_grows_no_faster_than_the_price(deal: Deal, price: Money) {
  require deal.fits(price)
  claim deal.exact_base(price + 1) * price <= deal.exact_base(price) * (price + 1)
}

proof fn a_share_more_covers_a_conversion(
  terms: Terms,
  paid: Money,
  price: Money,
  base: Int,
  next_base: Int,
  lowest: Money,
) {
  require terms.is_better_price(paid, price, base), lowest <= paid
  require next_base * price <= base * (price + 1)

  spec worth = terms.exact_worth(next_base)
  spec shares = terms.amount / paid + 1
  claim worth * (lowest - 1) <= shares * (price * (lowest + 1))

  prove paid <= price
  prove not terms.charges_at_most(paid - 1, price + 1, next_base)
  prove (worth - 1) * (paid - 1) < terms.amount * (price + 1)

  // This is the claim at the price that was paid. Rounding weighs more at any lower one.
  prove worth * (paid - 1) <= shares * (price + 1) * paid
}

proof fn a_share_more_covers_a_purchase(amount: Money, price: Money, lowest: Money) {
  claim amount * (lowest - 1) <= (amount / price + 1) * (price * (lowest + 1))
}

proof fn the_next_price_overflows(
  deal: Deal,
  price: Money,
  lowest: Money,
  converted: Int,
  bought: Int,
  full_total: Int,
) {
  spec generous = price * (lowest + 1)
  spec rest = whole - deal.pool_target
  spec outside_pool = deal.issued - deal.pool + converted + bought

  require deal.is_highest_price(price), lowest <= price
  require deal.exact_early_worth(price + 1) * (lowest - 1) <= converted * generous
  require deal.new_money * (lowest - 1) <= bought * generous
  require outside_pool * whole <= full_total, (outside_pool + deal.pool) * rest <= full_total

  claim deal.exact_base(price) * (lowest - 1) <= (deal.issued + converted) * generous
  claim (deal.post_money * rest) * (lowest - 1) <= full_total * generous

  early = deal.exact_early_worth(price + 1)
  prove deal.exact_base(price) <= (price + 1) * deal.issued + early
  if deal.exact_top_up(price + 1) == 0 {
    scaling_keeps_order(deal.post_money * (lowest - 1), (outside_pool + deal.pool) * generous, rest)
  } else {
    worth = (price + 1) * (deal.issued - deal.pool) + early + deal.new_money
    prove deal.post_money * rest <= worth * whole
  }
}

proof fn a_cap_gives_no_more(
  terms: Terms,
  conversion: Conversion,
  price: Money,
  base: Int,
  total: Int,
  lowest: Money,
) {
  require conversion.honors(terms, price, base),
    base * (lowest - 1) <= total * (price * (lowest + 1))
  claim if conversion.basis == :cap and terms.cap is some(cap) {
    conversion.shares * cap * (lowest - 1) <= terms.amount * total * (lowest + 1)
  }

  if conversion.basis == :cap and terms.cap is some(cap) {
    scaling_keeps_order(price * cap, conversion.price * base, conversion.shares)
    a_part_is_no_larger(conversion.shares, terms.amount, cap, base, total, price, lowest)
  }
}

// Shares that are worth at most `amount / valuation` of `worth` are at most that part of the
// `total` shares that make it up.
proof fn a_part_is_no_larger(
  shares: Int,
  amount: Money,
  valuation: Int,
  worth: Int,
  total: Int,
  price: Money,
  lowest: Money,
) {
  require shares * price * valuation <= amount * worth
  require worth * (lowest - 1) <= total * (price * (lowest + 1))
  claim shares * valuation * (lowest - 1) <= amount * total * (lowest + 1)
}

proof fn scaling_keeps_order(less: Int, more: Int, factor: Int) {
  require less <= more, factor >= 0
  claim less * factor <= more * factor
}

proof fn scaled_sums<T: Exact>(
  items: [T],
  less: fn(T) -> Int,
  less_factor: Int,
  more: fn(T) -> Int,
  more_factor: Int,
) {
  require every item in items { less(item) * less_factor <= more(item) * more_factor }
  claim items.sum(less) * less_factor <= items.sum(more) * more_factor
}
