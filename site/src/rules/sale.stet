// What everyone would get if the company were sold.
import big { Integer }
import ./company { Company }
import ./event { EarlyInvestment }
import ./invested { Invested, latest_rank }
import ./refusal { Refusal }
import ./rounding { round_to_cents }
import ./unconverted { cap_shares, discount_extra, parts_for_discounts }
import ./units { Cents, Shares, cent }
import ./waterfall { Lot, Origin, Waterfall, pour, zero }

pub data Payout { holder: Text, cents: Int }

// The waterfall counts in a unit that makes every preference whole, and `cent` of them are a cent.
pub data Proceeds { price: Cents, payouts: List<Payout>, cent: Integer, waterfall: Waterfall }

pub fn sell(company: Company, price: Cents) -> Proceeds {
  table = company.table
  if table.issued == 0 { fail Refusal.no_shares_yet }
  if table.issued == table.held_by(:pool) { fail Refusal.only_the_pool }

  // A multiple is in hundredths, so each of these parts of a millionth is a hundred units.
  parts = parts_for_discounts(company.waiting.map(it => it.terms))
  lots = other_shares(company)
    + company.invested.map(it => invested_lot(it, parts))
    + waiting_lots(company, parts)
  units_in_a_cent = parts.mul_int(100 * cent)
  waterfall = pour(units_in_a_cent.mul_int(price), lots)
  payouts = pay_out(waterfall, company.entrants, units_in_a_cent, price)
  Proceeds { price, payouts, cent: units_in_a_cent, waterfall }
}

// Shares that no investment bought, and granted options, have no preference to give up.
fn other_shares(company: Company) -> List<Lot> {
  var bought = Map<Text, Int>()
  for it in company.invested { bought.get_or_insert(it.investor, 0) += it.shares }

  var lots = List<Lot>()
  for holder, held in company.table.holdings {
    :person(name) = holder else continue
    lots.push(Lot { holder: name, shares: held - (bought.get(name) else 0), takes: :both })
  }

  lots
}

fn invested_lot(invested: Invested, parts: Integer) -> Lot {
  Invested { line, investor, money, shares, terms, rank } = invested
  Lot {
    holder: investor,
    origin: Origin { line, money },
    shares,
    rank,
    ranked: parts.mul_int(money).mul_int(terms.multiple),
    takes: if terms.is_participating { :both } else { :shares },
  }
}

fn waiting_lots(company: Company, parts: Integer) -> List<Lot> {
  (table, waiting) = (company.table, company.waiting)
  shares = cap_shares(waiting.map(it => it.terms), table.issued - table.held_by(:pool))
  rank = latest_rank(company.invested)
  List.filled_by(waiting.size, i => waiting_lot(waiting[i], shares[i], rank, parts))
}

fn waiting_lot(investment: EarlyInvestment, shares: Shares, rank: Size, parts: Integer) -> Lot {
  EarlyInvestment { line, investor, terms } = investment
  Lot {
    holder: investor,
    origin: Origin { line, money: terms.amount },
    shares,
    rank,
    ranked: parts.mul_int(terms.amount).mul_int(100),
    extra: discount_extra(terms, parts).mul_int(100),
    takes: :shares,
  }
}

// A holder's lots are added up before anything is rounded.
fn pay_out(
  waterfall: Waterfall,
  entrants: [Text],
  cent_size: Integer,
  price: Cents,
) -> List<Payout> {
  var totals = Map<Text, Integer>()
  for name in entrants { totals[name] = zero }
  for lot in waterfall.lots {
    totals[lot.holder] = (totals.get(lot.holder) else zero).add(waterfall.level.pays(lot))
  }

  holders = totals.keys()
  cents = round_to_cents(totals.values(), cent_size.mul(waterfall.level.weight), price)
  List.filled_by(holders.size, i => Payout { holder: holders[i], cents: cents[i] })
}
