// Closes a round: prices it, converts the early money, issues new shares and tops up the pool.
import ./cap_table { CapTable }
import ./early { Conversion }
import ./event { EarlyInvestment, FundingRound, Investment }
import ./issuance { Cause, Issuance, Issue }
import ./pricing { Deal, least_price }
import ./refusal { Refusal }
import ./stakes
import ./units { Money, Shares, max_money, max_shares, whole }

pub data Converted { investment: EarlyInvestment, conversion: Conversion }
pub data Closing { deal: Deal, price: Money, converted: List<Converted>, issuance: Issuance }

fn checked_money(amount: i128) -> Money {
  if amount > max_money { fail Refusal.too_much_money }
  Int(amount)
}

// The figures that get priced are the ones that were typed.
pub spec fn is_deal_for(
  deal: Deal,
  round: FundingRound,
  table: CapTable,
  waiting: [EarlyInvestment],
) -> Bool {
  deal.post_money == round.post_money()
    and deal.new_money == round.new_money()
    and deal.pool_target == round.pool_target()
    and deal.early == waiting.map(investment => investment.terms)
    and deal.issued == table.issued
    and deal.pool == table.held_by(:pool)
}

// Whether the typed terms leave nothing for the earlier holders. New investors are promised their
// money's worth, and the pool its part. A cap promises its part of what those two leave.
pub spec fn promises_whole_company(round: FundingRound, waiting: [EarlyInvestment]) -> Bool {
  to_pool = (round.post_money() * round.pool_target()).ceil_div(whole)
  left = round.post_money() - round.new_money() - to_pool
  left <= 0 or waiting.sum(investment => investment.terms.exact_worth(left)) >= left
}

fn deal_for(round: FundingRound, table: CapTable, waiting: [EarlyInvestment]) -> Deal {
  claim if succeeds { is_deal_for(result, round, table, waiting) }
  claim if succeeds {
    result.promises_everything() == promises_whole_company(round, waiting)
  }

  if table.issued == 0 { fail Refusal.no_shares_yet }
  if round.investments.is_empty() { fail Refusal.no_investors }

  new_money = checked_money(round.investments.sum(investment => i128(investment.amount)))
  Deal {
    post_money: match round.valuation {
      :pre_money(valuation) => checked_money(valuation + new_money)
      :post_money(valuation) => valuation
    },
    new_money,
    pool_target: round.pool?.percent else 0,
    early: waiting.map(investment => investment.terms),
    issued: table.issued,
    pool: table.held_by(:pool),
  }
}

// The whole shares that an investor's money buys. Nobody's money is taken for nothing.
fn buy_shares(line: Int, investor: Str, amount: Money, price: Money, cause: Cause) -> Issue {
  claim if succeeds {
    result.shares * price <= amount < (result.shares + 1) * price
  }

  claim if succeeds { result.shares > 0 }

  if amount < price { fail Refusal.buys_no_share(investor) }
  shares = Shares.of(amount / price) else fail Refusal.too_many_shares
  Issue { line, holder: :person(investor), shares, cause }
}

fn convert_all(
  edit issuance: Issuance,
  waiting: [EarlyInvestment],
  price: Money,
  base: Money,
) -> List<Converted> {
  proved require issuance.issues.is_empty()
  spec table = old issuance.before
  spec worth = waiting.sum(it => it.terms.exact_worth(base))
  claim identical(issuance.before, table)
  claim if succeeds {
    issuance.issues.size == waiting.size
      and all_convert(waiting, result, issuance.issues, price, base)
      and has_gained(issuance.after, table, result, [], price)
      and issuance.after.held_by(:pool) == table.held_by(:pool)
      and (issuance.after.issued - table.issued) * price <= worth
  }

  claim if fails refusal {
    cannot_convert(refusal, waiting, price, base)
      or (refusal == :too_many_shares and (max_shares - table.issued) * price < worth)
  }

  var converted = List<Converted>()
  for done, investment in waiting {
    invariant identical(issuance.before, table) and issuance.issues.size == done
    invariant all_convert(waiting[..done], converted, issuance.issues, price, base)
    invariant has_gained(issuance.after, table, converted, [], price)
    invariant issuance.after.held_by(:pool) == table.held_by(:pool)
    invariant (issuance.after.issued - table.issued) * price
      <= worth - waiting[done..].sum(it => it.terms.exact_worth(base))

    EarlyInvestment { line, investor, terms } = investment
    conversion = terms.convert(price, base)

    // A cap or a discount can go far below the round's price, to where six places can't quote it.
    if conversion.price < least_price { fail Refusal.conversion_too_cheap(investor) }
    issuance.add(buy_shares(line, investor, terms.amount, conversion.price, :conversion))
    converted.push(Converted { investment, conversion })
  }

  converted
}

fn buy_all(edit issuance: Issuance, investments: [Investment], price: Money) {
  proved require price >= least_price
  spec start = old issuance
  spec money = investments.sum(it => it.amount)
  claim identical(issuance.before, start.before)
  claim if succeeds {
    issuance.issues.size == start.issues.size + investments.size
      and issuance.issues[..start.issues.size] == start.issues
      and all_buy(investments, issuance.issues[start.issues.size..], price)
      and has_gained(issuance.after, start.after, [], investments, price)
      and issuance.after.held_by(:pool) == start.after.held_by(:pool)
      and (issuance.after.issued - start.after.issued) * price <= money
  }

  claim if fails refusal {
    cannot_buy(refusal, investments, price)
      or (refusal == :too_many_shares and (max_shares - start.after.issued) * price < money)
  }

  for done, Investment { line, investor, amount } in investments {
    invariant issuance.issues.size == start.issues.size + done
    invariant all_buy(investments[..done], issuance.issues[start.issues.size..], price)
    invariant has_gained(issuance.after, start.after, [], investments[..done], price)
    invariant issuance.after.held_by(:pool) == start.after.held_by(:pool)
    invariant (issuance.after.issued - start.after.issued) * price
      <= money - investments[done..].sum(it => it.amount)

    issuance.add(buy_shares(line, investor, amount, price, :purchase))
  }
}

pub fn close(round: FundingRound, table: CapTable, waiting: [EarlyInvestment]) -> Closing {
  claim if promises_whole_company(round, waiting) { fails }
  claim if succeeds { result.settles(round, table, waiting) }
  claim if fails refusal { is_reason_to_refuse(refusal, round, table, waiting) }

  // The round's own price is blamed only if it's too low, and never for someone's terms.
  claim if fails Refusal.price_too_low {
    any deal: Deal {
      is_deal_for(deal, round, table, waiting) and not deal.fits(least_price)
    }
  }

  claim if succeeds { stakes.new_investors_get_enough(result, round) }
  claim if succeeds { stakes.capped_investors_get_enough(result) }
  claim if succeeds { stakes.nobody_gets_too_much(result, round) }

  deal = deal_for(round, table, waiting)
  price = deal.price()
  base = deal.base(price)
  prove waiting.sum(it => it.terms.exact_worth(base)) == deal.exact_early_worth(price)

  var issuance = Issuance(table)
  converted = convert_all(edit issuance, waiting, price, base)
  buy_all(edit issuance, round.investments, price)

  // The price left room for the pool, so a top-up passes the limit only if the valuation does.
  proof deal.leaves_room_for_the_pool(price, issuance.after.issued - table.issued)
  prove if issuance.after.is_out_of_reach(deal.pool_target) { deal.post_money > max_shares * price }

  if round.pool is some(target) { issuance.top_up(target) }
  closing = Closing { deal, price, converted, issuance }
  proof stakes.hold_once_settled(closing, round, table, waiting)
  closing
}

// All that a round does. Its issues are one for each early investor, one for each new investor and
// any top-up, in that order, and there are no others.
pub spec fn Closing.settles(
  self,
  round: FundingRound,
  table: CapTable,
  waiting: [EarlyInvestment],
) -> Bool {
  issues = @issuance.issues
  is_deal_for(@deal, round, table, waiting)
    and not promises_whole_company(round, waiting)
    and @deal.is_highest_price(@price)
    and identical(@issuance.before, table)
    and all_convert(waiting, @converted, issues, @price, @deal.exact_base(@price))
    and all_buy(round.investments, issues[waiting.size..], @price)
    and @issuance.ends_by_topping_up(waiting.size + round.investments.size, round.pool)
    and has_gained(@issuance.after, table, @converted, round.investments, @price)
}

// The first issues are the early investors', and each is just what the workings show.
spec fn all_convert(
  early: [EarlyInvestment],
  converted: [Converted],
  issues: [Issue],
  round_price: Int,
  base: Int,
) -> Bool {
  converted.size == early.size and early.size <= issues.size and every i, investment in early {
    conversion = converted[i].conversion
    converted[i].investment == investment
      and conversion.honors(investment.terms, round_price, base)
      and conversion.price >= least_price
      and issues[i].gives(
        :person(investment.investor),
        conversion.shares,
        investment.line,
        :conversion,
      )
  }
}

// The first issues are the new investors', and each is the whole shares that their money buys.
spec fn all_buy(investments: [Investment], issues: [Issue], price: Money) -> Bool {
  investments.size <= issues.size and every i, it in investments {
    issues[i].gives(:person(it.investor), it.amount / price, it.line, :purchase)
  }
}

// Each person gains what their own money converts to or buys, even over several lines. So someone
// who put in nothing holds what they held before.
spec fn has_gained(
  after: CapTable,
  before: CapTable,
  converted: [Converted],
  investments: [Investment],
  price: Money,
) -> Bool {
  bought = converted.sum(it => it.conversion.shares) + investments.sum(it => it.amount / price)
  after.issued - after.held_by(:pool) == before.issued - before.held_by(:pool) + bought
    and every name: Text {
      after.held_by(:person(name))
        == before.held_by(:person(name))
          + converted.sum(it => if it.investment.investor == name {
            it.conversion.shares
          } else {
            0
          })
          + investments.sum(it => if it.investor == name { it.amount / price } else { 0 })
    }
}

// A round is refused only for a reason that's true of it, so a sound one always closes.
pub spec fn is_reason_to_refuse(
  refusal: Refusal,
  round: FundingRound,
  table: CapTable,
  waiting: [EarlyInvestment],
) -> Bool {
  match refusal {
    :no_shares_yet => table.issued == 0
    :no_investors => round.investments.is_empty()
    :too_much_money => max(round.new_money(), round.post_money()) > max_money
    :whole_company(_) => promises_whole_company(round, waiting)
    else => any deal: Deal {
      is_deal_for(deal, round, table, waiting)
        and if deal.fits(least_price) {
          any price: Money {
            deal.is_highest_price(price)
              and (cannot_convert(refusal, waiting, price, deal.exact_base(price))
                or cannot_buy(refusal, round.investments, price)
                or (refusal == :too_many_shares and deal.post_money > max_shares * price))
          }
        } else {
          refusal == :price_too_low
        }
    }
  }
}

spec fn cannot_convert(
  refusal: Refusal,
  waiting: [EarlyInvestment],
  price: Int,
  base: Int,
) -> Bool {
  any i, it in waiting {
    is_first_too_cheap = it.terms.charges_at_most(least_price - 1, price, base)
      and every earlier in waiting[..i] {
        not earlier.terms.charges_at_most(least_price - 1, price, base)
      }

    (refusal == :conversion_too_cheap(it.investor) and is_first_too_cheap)
      or (refusal == :buys_no_share(it.investor)
        and not it.terms.charges_at_most(it.terms.amount, price, base))
  }
}

spec fn cannot_buy(refusal: Refusal, investments: [Investment], price: Int) -> Bool {
  any it in investments { refusal == :buys_no_share(it.investor) and it.amount < price }
}
