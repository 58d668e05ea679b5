// Closes a round: prices it, converts the early investments, sells shares and tops up the pool.
import ./cap_table { CapTable }
import ./early { Conversion }
import ./event { EarlyInvestment, FundingRound, Investment }
import ./issuance { Cause, Issuance, Issue }
import ./pricing { Deal, least_price }
import ./refusal { Refusal }
import ./units { Money, Shares, max_money, whole }

pub data Converted { investment: EarlyInvestment, conversion: Conversion }
pub data Closing { deal: Deal, price: Money, converted: List<Converted>, issuance: Issuance }

fn checked_money(amount: i128) -> Money {
  if amount > max_money { fail Refusal.too_much_money }
  Int(amount)
}

// The figures that get priced are the ones that were typed.
pub spec fn is_deal_for(
  deal: Deal,
  round: FundingRound,
  table: CapTable,
  waiting: [EarlyInvestment],
) -> Bool {
  deal.post_money == round.post_money()
    and deal.new_money == round.new_money()
    and deal.pool_target == round.pool_target()
    and deal.early == waiting.map(investment => investment.terms)
    and deal.issued == table.issued
    and deal.pool == table.held_by(:pool)
}

// Whether the typed terms leave nothing for the earlier holders. New investors are promised their
// money's worth, and the pool its part. A cap promises its part of what those two leave.
pub spec fn promises_whole_company(round: FundingRound, waiting: [EarlyInvestment]) -> Bool {
  to_pool = (round.post_money() * round.pool_target()).ceil_div(whole)
  left = round.post_money() - round.new_money() - to_pool
  left <= 0 or waiting.sum(investment => investment.terms.exact_worth(left)) >= left
}

fn deal_for(round: FundingRound, table: CapTable, waiting: [EarlyInvestment]) -> Deal {
  claim if succeeds { is_deal_for(result, round, table, waiting) }
  claim if succeeds {
    result.promises_everything() == promises_whole_company(round, waiting)
  }

  if table.issued == 0 { fail Refusal.no_shares_yet }
  if round.investments.is_empty() { fail Refusal.no_investors }

  new_money = checked_money(round.investments.sum(investment => i128(investment.amount)))
  Deal {
    post_money: match round.valuation {
      :pre_money(valuation) => checked_money(valuation + new_money)
      :post_money(valuation) => valuation
    },
    new_money,
    pool_target: round.pool?.percent else 0,
    early: waiting.map(investment => investment.terms),
    issued: table.issued,
    pool: table.held_by(:pool),
  }
}

// The whole shares that an investor's money buys. Nobody's money is taken for nothing.
fn sale(line: Int, investor: Str, amount: Money, price: Money, cause: Cause) -> Issue {
  claim if succeeds {
    result.shares * price <= amount < (result.shares + 1) * price
  }

  claim if succeeds { result.shares > 0 }

  // A cap or a discount can take a price far below the round's, to where six places can't quote it.
  if price < least_price { fail Refusal.price_too_low }
  if amount < price { fail Refusal.buys_no_share(investor) }
  shares = Shares.of(amount / price) else fail Refusal.too_many_shares
  Issue { line, holder: :person(investor), shares, cause }
}

pub fn close(round: FundingRound, table: CapTable, waiting: [EarlyInvestment]) -> Closing {
  claim if promises_whole_company(round, waiting) { fails }
  claim if succeeds { result.settles(round, table, waiting) }

  deal = deal_for(round, table, waiting)
  price = deal.price()
  base = deal.base(price)

  var issuance = Issuance(table), converted = List<Converted>()
  for done, investment in waiting {
    invariant identical(issuance.before, table) and issuance.issues.size == done
    invariant all_convert(waiting[..done], converted, issuance.issues, price, base)
    invariant has_gained(issuance.after, table, converted, [], price)
    invariant issuance.after.held_by(:pool) == table.held_by(:pool)

    EarlyInvestment { line, investor, terms } = investment
    conversion = terms.convert(price, base)
    issuance.add(sale(line, investor, terms.amount, conversion.price, :conversion))
    converted.push(Converted { investment, conversion })
  }

  for done, Investment { line, investor, amount } in round.investments {
    invariant identical(issuance.before, table) and issuance.issues.size == waiting.size + done
    invariant all_convert(waiting, converted, issuance.issues, price, base)
    invariant all_buy(round.investments[..done], issuance.issues[waiting.size..], price)
    invariant has_gained(issuance.after, table, converted, round.investments[..done], price)
    invariant issuance.after.held_by(:pool) == table.held_by(:pool)

    issuance.add(sale(line, investor, amount, price, :purchase))
  }

  if round.pool is some(target) { issuance.top_up(target) }
  Closing { deal, price, converted, issuance }
}

// All that a round does. Its issues are one for each early investor, one for each new investor and
// any top-up, in that order, and there are no others.
pub spec fn Closing.settles(
  self,
  round: FundingRound,
  table: CapTable,
  waiting: [EarlyInvestment],
) -> Bool {
  issues = @issuance.issues
  is_deal_for(@deal, round, table, waiting)
    and not promises_whole_company(round, waiting)
    and @deal.is_highest_price(@price)
    and identical(@issuance.before, table)
    and all_convert(waiting, @converted, issues, @price, @deal.exact_base(@price))
    and all_buy(round.investments, issues[waiting.size..], @price)
    and @issuance.ends_by_topping_up(waiting.size + round.investments.size, round.pool)
    and has_gained(@issuance.after, table, @converted, round.investments, @price)
}

// The first issues are the early investors', and each is just what the workings show.
spec fn all_convert(
  early: [EarlyInvestment],
  converted: [Converted],
  issues: [Issue],
  round_price: Int,
  base: Int,
) -> Bool {
  converted.size == early.size and early.size <= issues.size and every i, investment in early {
    conversion = converted[i].conversion
    converted[i].investment == investment
      and conversion.honors(investment.terms, round_price, base)
      and conversion.price >= least_price
      and issues[i].gives(
        :person(investment.investor),
        conversion.shares,
        investment.line,
        :conversion,
      )
  }
}

// The first issues are the new investors', and each is the whole shares that their money buys.
spec fn all_buy(investments: [Investment], issues: [Issue], price: Money) -> Bool {
  investments.size <= issues.size and every i, it in investments {
    issues[i].gives(:person(it.investor), it.amount / price, it.line, :purchase)
  }
}

// Each person gains what their own money converts to or buys, even over several lines. So someone
// who put in nothing holds what they held before.
spec fn has_gained(
  after: CapTable,
  before: CapTable,
  converted: [Converted],
  investments: [Investment],
  price: Money,
) -> Bool {
  sold = converted.sum(it => it.conversion.shares) + investments.sum(it => it.amount / price)
  after.issued - after.held_by(:pool) == before.issued - before.held_by(:pool) + sold
    and every name: Text {
      after.held_by(:person(name))
        == before.held_by(:person(name))
          + converted.sum(it => if it.investment.investor == name {
            it.conversion.shares
          } else {
            0
          })
          + investments.sum(it => if it.investor == name { it.amount / price } else { 0 })
    }
}
