// The things that can happen to a company. Each part remembers its line of the notepad, counting
// from 0, so that what it caused can be traced back to it.
import ./cap_table { Holder }
import ./early { Terms }
import ./preference { Preference, plain_preference }
import ./units { Cents, Money, Percent, Shares }

// `has` says what someone's holding is, and `gets` adds to it.
pub type Verb = has | gets

pub data Allotment { line: Int, holder: Holder, verb: Verb, shares: Shares }
pub data PoolTarget { line: Int, percent: Percent }
pub data EarlyInvestment { line: Int, investor: Text, terms: Terms }
pub data Investment { line: Int, investor: Text, amount: Money }

// `price` is what each option costs to exercise, and there's none if they're free.
pub data Grant { line: Int, name: Text, options: Shares, price: Money? = none }

pub data PricedGrant { line: Int, name: Text, options: Shares, price: Money }

pub fn Grant.priced(self) -> PricedGrant? {
  PricedGrant { line: @line, name: @name, options: @options, price: try @price }
}

pub fn PricedGrant.cost(self) -> i128 { i128(@options) * @price }

pub type Valuation = pre_money(Money) | post_money(Money)

pub data FundingRound {
  name: Text,
  valuation: Valuation,
  investments: List<Investment> = [],
  pool: PoolTarget? = none,
  preference: Preference? = none,
}

pub fn FundingRound.terms(self) -> Preference { @preference else plain_preference }

pub spec fn FundingRound.new_money(self) -> Int {
  @investments.sum(investment => investment.amount)
}

pub spec fn FundingRound.post_money(self) -> Int {
  match @valuation {
    :pre_money(valuation) => valuation + @new_money()
    :post_money(valuation) => valuation
  }
}

pub spec fn FundingRound.pool_target(self) -> Int {
  if @pool is some(target) { target.percent } else { 0 }
}

// The starting shares are one event, since the founders don't dilute each other.
pub type Event =
  | founding(List<Allotment>)
  | allot(Allotment)
  | grant(Grant)
  | top_up(PoolTarget)
  | early(EarlyInvestment)
  | round(FundingRound)
  | sale(price: Cents)
