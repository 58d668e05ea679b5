// What everyone would get if the company were sold.
import big { Integer }
import ./company { Company }
import ./event { EarlyInvestment }
import ./invested { Invested, latest_rank }
import ./refusal { Refusal }
import ./rounding { round_to_cents }
import ./unconverted { cap_shares, discount_extra, parts_for_discounts }
import ./units { Cents, Money, Shares, cent }
import ./waterfall { Choice, Lot, Origin, Surplus, Waterfall, pour, zero }

pub data Payout { holder: Text, cents: Int }

// The waterfall counts in a unit that makes every preference whole, and `cent_size` of them are a
// cent.
pub data Proceeds { price: Cents, payouts: List<Payout>, cent_size: Integer, waterfall: Waterfall }

pub fn sell(company: Company, price: Cents) -> Proceeds {
  table = company.table
  if table.issued == 0 { fail Refusal.no_shares_yet }
  if table.issued == table.held_by(:pool) { fail Refusal.only_the_pool }

  // A multiple is in hundredths, so each of these parts of a millionth is a hundred units.
  parts = parts_for_discounts(company.waiting.map(it => it.terms))
  lots = other_shares(company)
    + company.invested.map(it => invested_lot(it, parts))
    + waiting_lots(company, parts)
  cent_size = parts.mul_int(100 * cent)
  waterfall = pour(cent_size.mul_int(price), lots)
  payouts = pay_out(waterfall, company.entrants, cent_size, price)
  Proceeds { price, payouts, cent_size, waterfall }
}

// Shares that no investment bought, and granted options, have no preference to give up.
fn other_shares(company: Company) -> List<Lot> {
  var bought = Map<Text, Int>()
  for it in company.invested { bought.get_or_insert(it.investor, 0) += it.shares }

  var lots = List<Lot>()
  for holder, held in company.table.holdings {
    :person(name) = holder else continue
    lots.push(Lot { holder: name, shares: held - (bought.get(name) else 0), takes: :both })
  }

  lots
}

fn invested_lot(invested: Invested, parts: Integer) -> Lot {
  Invested { line, investor, money, shares, terms, rank } = invested
  Lot {
    holder: investor,
    origin: Origin { line, money },
    shares,
    rank,
    ranked: parts.mul_int(money).mul_int(terms.multiple),
    takes: if terms.is_participating { :both } else { :shares },
  }
}

fn waiting_lots(company: Company, parts: Integer) -> List<Lot> {
  (table, waiting) = (company.table, company.waiting)
  shares = cap_shares(waiting.map(it => it.terms), table.issued - table.held_by(:pool))
  rank = latest_rank(company.invested)
  List.filled_by(waiting.size, i => waiting_lot(waiting[i], shares[i], rank, parts))
}

fn waiting_lot(investment: EarlyInvestment, shares: Shares, rank: Size, parts: Integer) -> Lot {
  EarlyInvestment { line, investor, terms } = investment
  Lot {
    holder: investor,
    origin: Origin { line, money: terms.amount },
    shares,
    rank,
    ranked: parts.mul_int(terms.amount).mul_int(100),
    extra: discount_extra(terms, parts).mul_int(100),
    takes: :shares,
  }
}

// A holder's lots are added up before anything is rounded.
fn pay_out(
  waterfall: Waterfall,
  entrants: [Text],
  cent_size: Integer,
  price: Cents,
) -> List<Payout> {
  var totals = Map<Text, Integer>()
  for name in entrants { totals[name] = zero }
  for lot in waterfall.lots {
    totals[lot.holder] = (totals.get(lot.holder) else zero).add(waterfall.level.pays(lot))
  }

  holders = totals.keys()
  cents = round_to_cents(totals.values(), cent_size.mul(waterfall.level.weight), price)
  List.filled_by(holders.size, i => Payout { holder: holders[i], cents: cents[i] })
}

pub fn Proceeds.paid_to(self, name: Str) -> Int {
  @payouts.first_where(it => it.holder == name)?.cents else 0
}

// The figures below are only for showing, so they're rounded down, as a payout is.

pub fn Proceeds.preferences_in_cents(self) -> i128 {
  var total = zero
  for lot in @waterfall.lots { total = total.add(lot.preference()) }

  rounded_down(total, @cent_size)
}

// What one share gets in millionths, which is what ten thousand of them get in cents.
pub fn Proceeds.per_share(self) -> i128 { part_of(@waterfall.surplus, cent, @cent_size) }

// What one investment line could take, in cents, and what it does.
pub data Decision {
  key line: Int,
  investor: Text,
  money: Money,
  shares: Shares,
  preference: i128,
  by_shares: i128,
  takes: Choice,
}

pub fn Proceeds.decisions(self) -> List<Decision> {
  @waterfall.lots.filter_map(lot => lot.origin.map(origin => Decision {
    line: origin.line,
    investor: lot.holder,
    money: origin.money,
    shares: lot.shares,
    preference: rounded_down(lot.preference(), @cent_size),
    by_shares: part_of(@waterfall.surplus.with_shares_of(lot), lot.shares, @cent_size),
    takes: lot.takes,
  }))
}

// What so many shares get of a surplus, in cents.
fn part_of(surplus: Surplus, shares: Shares, cent_size: Integer) -> i128 {
  if surplus.money.negative or surplus.shares == 0 { return 0 }
  rounded_down(surplus.money.mul_int(shares), cent_size.mul_int(surplus.shares))
}

fn rounded_down(amount: Integer, divisor: Integer) -> i128 {
  division = amount.div_rem_floor(divisor) else panic("the divisor isn't 0")
  division.quotient.to_i128() else panic("the limits keep any figure within an i128")
}
