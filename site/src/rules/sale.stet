// What everyone would get if the company were sold.
import big { Integer }
import ./company { Company }
import ./event { EarlyInvestment }
import ./invested { Invested, latest_rank }
import ./refusal { Refusal }
import ./rounding { are_rounded, round_to_cents }
import ./unconverted {
  are_cap_shares, cap_shares, caps_pass_the_limit, discount_extra, parts_for_discounts,
}
import ./units { Cents, Money, Shares, cent, whole }
import ./waterfall { Choice, Level, Lot, Origin, Surplus, Waterfall, pour, zero }

pub data Payout { holder: Text, cents: Int }

// The waterfall counts in a unit that makes every preference whole, and `cent_size` of them are a
// cent.
pub data Proceeds { price: Cents, payouts: List<Payout>, cent_size: Integer, waterfall: Waterfall }

pub fn sell(company: Company, price: Cents) -> Proceeds {
  claim if succeeds { result.settles(company, price) }
  claim if fails refusal { is_reason_not_to_sell(refusal, company) }

  table = company.table
  if table.issued == 0 { fail Refusal.no_shares_yet }
  if table.issued == table.held_by(:pool) { fail Refusal.only_the_pool }

  // A multiple is in hundredths, so each of these parts of a millionth is a hundred units.
  parts = parts_for_discounts(company.waiting.map(it => it.terms))
  lots = other_shares(company)
    + company.invested.map(it => invested_lot(it, parts))
    + waiting_lots(company, parts)
  cent_size = parts.mul_int(100 * cent)
  waterfall = pour(cent_size.mul_int(price), lots)
  payouts = pay_out(waterfall, company.entrants, cent_size, price)
  Proceeds { price, payouts, cent_size, waterfall }
}

// Shares that no investment bought, and granted options, have no preference to give up.
fn other_shares(company: Company) -> List<Lot> {
  claim are_other_shares(result, company)

  var others = Map<Text, Shares>()
  for holder, held in company.table.holdings {
    invariant every name: Text {
      (others.get(name) else 0)
        == if _rest.has(:person(name)) { 0 } else { company.table.held_by(:person(name)) }
    }

    if holder is :person(name) { others[name] = held }
  }

  for done, it in company.invested {
    invariant every name: Text {
      (others.get(name) else 0)
        == company.table.held_by(:person(name)) - bought_by(name, company.invested[..done])
    }

    others[it.investor] = (others.get(it.investor) else 0) - it.shares
  }

  others.map((holder, shares) => Lot { holder, shares, takes: :both })
}

fn invested_lot(invested: Invested, parts: Integer) -> Lot {
  claim is_invested_lot(result, invested, 100 * cent * parts.value())
    and result.takes != :preference

  Invested { line, investor, money, shares, terms, rank } = invested
  Lot {
    holder: investor,
    origin: Origin { line, money },
    shares,
    rank,
    ranked: parts.mul_int(money).mul_int(terms.multiple),
    takes: if terms.is_participating { :both } else { :shares },
  }
}

fn waiting_lots(company: Company, parts: Integer) -> List<Lot> {
  proved require parts.value() > 0
  proved require every it in company.waiting { parts.value() % (whole - it.terms.discount) == 0 }
  claim if succeeds {
    are_waiting_lots(result, company, 100 * cent * parts.value())
  }

  claim if succeeds {
    every lot in result { lot.takes == :shares }
  }

  claim if fails refusal { is_reason_not_to_sell(refusal, company) }

  (table, waiting) = (company.table, company.waiting)
  shares = cap_shares(waiting.map(it => it.terms), table.issued - table.held_by(:pool))
  rank = latest_rank(company.invested)
  lots = List.filled_by(waiting.size, i => waiting_lot(waiting[i], shares[i], rank, parts))
  prove lots.map(lot => lot.shares) == shares
  lots
}

fn waiting_lot(investment: EarlyInvestment, shares: Shares, rank: Size, parts: Integer) -> Lot {
  proved require parts.value() > 0 and parts.value() % (whole - investment.terms.discount) == 0
  claim is_waiting_lot(result, investment, 100 * cent * parts.value())
  claim result.shares == shares and result.rank == rank and result.takes == :shares

  EarlyInvestment { line, investor, terms } = investment
  Lot {
    holder: investor,
    origin: Origin { line, money: terms.amount },
    shares,
    rank,
    ranked: parts.mul_int(terms.amount).mul_int(100),
    extra: discount_extra(terms, parts).mul_int(100),
    takes: :shares,
  }
}

// A holder's lots are added up before anything is rounded.
fn pay_out(
  waterfall: Waterfall,
  entrants: [Text],
  cent_size: Integer,
  price: Cents,
) -> List<Payout> {
  proved require cent_size.value() > 0 and waterfall.divides(price * cent_size.value())
  claim are_payouts(result, waterfall, cent_size.value(), price)

  var totals = Map<Text, Integer>()
  for name in entrants {
    invariant every _, total in totals { total.value() == 0 }

    totals[name] = zero
  }

  for done, lot in waterfall.lots {
    invariant totals.values().sum(it => it.value())
      == waterfall.lots[..done].sum(it => waterfall.level.exact_pay(it))
    invariant every name: Text {
      (totals.get(name) else zero).value()
        == exact_total(name, waterfall.lots[..done], waterfall.level)
    }

    invariant every it in waterfall.lots[..done] { totals.has(it.holder) }

    totals[lot.holder] = (totals.get(lot.holder) else zero).add(waterfall.level.pays(lot))
  }

  proof waterfall.level.pays_out_the_price(waterfall.lots, price * cent_size.value())
  holders = totals.keys()
  cents = round_to_cents(totals.values(), cent_size.mul(waterfall.level.weight), price)
  payouts = List.filled_by(holders.size, i => Payout { holder: holders[i], cents: cents[i] })
  prove payouts.map(it => it.cents) == cents
  payouts
}

// All that a sale works out. `Waterfall.divides` has the choices and the ranks.
pub spec fn Proceeds.settles(self, company: Company, price: Cents) -> Bool {
  (lots, cent_size) = (@waterfall.lots, @cent_size.value())
  first_waiting = lots.size - company.waiting.size
  first_invested = first_waiting - company.invested.size
  @price == price
    and cent_size > 0
    and company.table.issued > company.table.held_by(:pool)
    and first_invested >= 0
    and are_other_shares(lots[..first_invested], company)
    and (every i, it in company.invested {
      is_invested_lot(lots[first_invested + i], it, cent_size)
    })
    and are_waiting_lots(lots[first_waiting..], company, cent_size)
    and @waterfall.divides(price * cent_size)
    and are_payouts(@payouts, @waterfall, cent_size, price)
}

// Each person has a lot of the shares that they didn't buy, and the pool has none.
spec fn are_other_shares(lots: [Lot], company: Company) -> Bool {
  (every lot in lots { lot.origin is none and lot.due() == 0 and lot.takes == :both })
    and every name: Text {
      lots.sum(lot => if lot.holder == name { lot.shares } else { 0 })
        == company.table.held_by(:person(name)) - bought_by(name, company.invested)
    }
}

spec fn bought_by(name: Text, invested: [Invested]) -> Int {
  invested.sum(it => if it.investor == name { it.shares } else { 0 })
}

// Its preference is its money times the multiple.
spec fn is_invested_lot(lot: Lot, it: Invested, cent_size: Int) -> Bool {
  (lot.holder, lot.shares, lot.rank) == (it.investor, it.shares, it.rank)
    and lot.origin == Origin { line: it.line, money: it.money }
    and lot.ranked.value() * cent * 100 == it.money * it.terms.multiple * cent_size
    and lot.extra.value() == 0
    and (lot.takes == :both) == it.terms.is_participating
}

spec fn are_waiting_lots(lots: [Lot], company: Company, cent_size: Int) -> Bool {
  held = company.table.issued - company.table.held_by(:pool)
  lots.size == company.waiting.size
    and are_cap_shares(lots.map(lot => lot.shares), company.waiting.map(it => it.terms), held)
    and every i, lot in lots {
      is_waiting_lot(lot, company.waiting[i], cent_size)
        and lot.rank == latest_rank(company.invested)
    }
}

// Its ranked preference is its money, and the extra raises that to money ÷ (1 − discount).
spec fn is_waiting_lot(lot: Lot, it: EarlyInvestment, cent_size: Int) -> Bool {
  lot.holder == it.investor
    and lot.origin == Origin { line: it.line, money: it.terms.amount }
    and lot.ranked.value() * cent == it.terms.amount * cent_size
    and lot.due() * (whole - it.terms.discount) == lot.ranked.value() * whole
    and lot.takes != :both
}

spec fn exact_total(name: Text, lots: [Lot], level: Level) -> Int {
  lots.sum(lot => if lot.holder == name { level.exact_pay(lot) } else { 0 })
}

// Each holder has one payout, which is the exact total of their lots in whole cents.
spec fn are_payouts(payouts: [Payout], waterfall: Waterfall, cent_size: Int, price: Int) -> Bool {
  Waterfall { lots, level, .. } = waterfall
  (every j, later in payouts {
    every earlier in payouts[..j] { earlier.holder != later.holder }
  })
    and (every lot in lots {
      any it in payouts { it.holder == lot.holder }
    })
    and any exact: List<Integer> {
      are_rounded(payouts.map(it => it.cents), exact, cent_size * level.weight.value(), price)
        and every i, it in payouts { exact[i].value() == exact_total(it.holder, lots, level) }
    }
}

pub spec fn is_reason_not_to_sell(refusal: Refusal, company: Company) -> Bool {
  held = company.table.issued - company.table.held_by(:pool)
  match refusal {
    :no_shares_yet => company.table.issued == 0
    :only_the_pool => company.table.issued > 0 and held == 0
    :too_many_shares => caps_pass_the_limit(company.waiting.map(it => it.terms), held)
    else => false
  }
}

pub proof fn Proceeds.pays_out_the_price(self, company: Company, price: Cents) {
  require @settles(company, price)
  claim @payouts.sum(it => it.cents) == price and every it in @payouts { it.cents >= 0 }

  @waterfall.level.pays_out_the_price(@waterfall.lots, price * @cent_size.value())
  prove every it in @payouts {
    exact_total(it.holder, @waterfall.lots, @waterfall.level) >= 0
  }
}

pub fn Proceeds.paid_to(self, name: Str) -> Int {
  @payouts.first_where(it => it.holder == name)?.cents else 0
}

// The figures below are only for showing, so they're rounded down, as a payout is.

pub fn Proceeds.preferences_in_cents(self) -> i128 {
  var total = zero
  for lot in @waterfall.lots { total = total.add(lot.preference()) }

  rounded_down(total, @cent_size)
}

// What one share gets in millionths, which is what ten thousand of them get in cents.
pub fn Proceeds.per_share(self) -> i128 { part_of(@waterfall.surplus, cent, @cent_size) }

// What one investment line could take, in cents, and what it does.
pub data Decision {
  key line: Int,
  investor: Text,
  money: Money,
  shares: Shares,
  preference: i128,
  by_shares: i128,
  takes: Choice,
}

pub fn Proceeds.decisions(self) -> List<Decision> {
  @waterfall.lots.filter_map(lot => lot.origin.map(origin => Decision {
    line: origin.line,
    investor: lot.holder,
    money: origin.money,
    shares: lot.shares,
    preference: rounded_down(lot.preference(), @cent_size),
    by_shares: part_of(@waterfall.surplus.with_shares_of(lot), lot.shares, @cent_size),
    takes: lot.takes,
  }))
}

// What so many shares get of a surplus, in cents.
fn part_of(surplus: Surplus, shares: Shares, cent_size: Integer) -> i128 {
  if surplus.money.negative or surplus.shares == 0 { return 0 }
  rounded_down(surplus.money.mul_int(shares), cent_size.mul_int(surplus.shares))
}

fn rounded_down(amount: Integer, divisor: Integer) -> i128 {
  division = amount.div_rem_floor(divisor) else panic("the divisor isn't 0")
  division.quotient.to_i128() else panic("the limits keep any figure within an i128")
}
