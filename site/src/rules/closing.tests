import ./early { Terms }
import ./event { PoolTarget }
import ./units { dollar }
import ./rule_helpers { million }

const seed = FundingRound {
  name: "Seed",
  valuation: :pre_money(8 * million),
  investments: [Investment { line: 4, investor: "Fund", amount: 2 * million }],
  pool: PoolTarget { line: 5, percent: 10_00 },
}

fn founded(shares: Shares) -> CapTable {
  var table = CapTable()
  table.issue(:person("Maya"), shares)
  table
}

test "a round converts, issues new shares and tops up" {
  terms = Terms { amount: million / 2, cap: 5 * million, discount: 20_00 }
  closing = close(seed, founded(9_000_000), [EarlyInvestment { line: 1, investor: "Ana", terms }])

  // Ana's tenth makes 10m shares, which are worth the $7m that the pool leaves of the pre-money.
  expect closing.price == 700_000
  expect closing.issuance.issues == [
    Issue { line: 1, holder: :person("Ana"), shares: 1_000_000, cause: :conversion },
    Issue { line: 4, holder: :person("Fund"), shares: 2_857_142, cause: :purchase },
    Issue { line: 5, holder: :pool, shares: 1_428_572, cause: :top_up },
  ]
  expect closing.issuance.after.issued == 14_285_714
}

test "a post-money valuation includes the new money" {
  round = FundingRound { ..seed, valuation: :post_money(10 * million) }
  expect close(round, founded(7_000_000), []).price == dollar
}

test "investing the whole post-money is refused" {
  round = FundingRound { ..seed, valuation: :post_money(2 * million), pool: none }
  expect close(round, founded(100), []) fails Refusal.whole_company(_)
}

test "a round needs shares, investors, and a price that they can afford" {
  expect close(seed, CapTable(), []) fails Refusal.no_shares_yet
  expect close(FundingRound { ..seed, investments: [] }, founded(9), []) fails Refusal.no_investors
  expect close(seed, founded(1), []) fails Refusal.buys_no_share("Fund")
}

test "a valuation past the limit is refused" {
  round = FundingRound { ..seed, valuation: :pre_money(max_money) }
  expect close(round, founded(100), []) fails Refusal.too_much_money
}

fn ana(terms: Terms) -> EarlyInvestment { EarlyInvestment { line: 1, investor: "Ana", terms } }

test "a cap's price that's too small to quote is refused" {
  // It would be 0.0000005. Rounding that up would give Ana half the shares that she was promised.
  terms = Terms { amount: 500 * dollar, cap: 5_000 * dollar }
  expect close(seed, founded(9_000_000_000), [ana(terms)]) fails Refusal.conversion_too_cheap("Ana")
}

test "a discount can reach the least price, but not pass it" {
  early = ana(Terms { amount: 100 * dollar, discount: 99_99 })
  expect close(seed, founded(6_000_000), [early]).converted[0].conversion.price == least_price
  expect close(seed, founded(6_100_000), [early]) fails Refusal.conversion_too_cheap("Ana")
}
