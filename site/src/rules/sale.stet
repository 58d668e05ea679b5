// What everyone would get if the company were sold.
import big { Integer }
import fields
import ./company { Company }
import ./lots {
  are_other_shares, are_waiting_lots, grant_lot, invested_lot, is_grant_lot, is_invested_lot,
  other_shares, waiting_lots,
}
import ./refusal { Refusal }
import ./rounding { are_rounded, round_to_cents }
import ./unconverted { caps_pass_the_limit, parts_for_discounts }
import ./unexercised { Unexercised }
import ./units { Cents, Money, Shares, cent }
import ./waterfall { Level, Lot, Origin, Stance, Surplus, Waterfall, pour, zero }

pub data Payout { holder: Text, cents: Int }

// The waterfall counts in a unit that makes every preference whole. A cent is `cent_size` of them.
pub data Proceeds { price: Cents, payouts: List<Payout>, cent_size: Integer, waterfall: Waterfall }

pub fn sell(company: Company, price: Cents) -> Proceeds {
  claim if succeeds { result.settles(company, price) }
  claim if fails refusal { is_reason_not_to_sell(refusal, company) }

  table = company.table
  if table.issued == 0 { fail Refusal.no_shares_yet }
  if table.issued == table.held_by(:pool) { fail Refusal.only_the_pool }

  parts = parts_for_discounts(company.waiting.map(it => it.terms))
  offered = other_shares(company)
    + company.priced_grants.map(it => grant_lot(it, parts))
    + company.invested.map(it => invested_lot(it, parts))
    + waiting_lots(company, parts)
  cent_size = parts.mul_int(100 * cent)
  waterfall = pour(cent_size.mul_int(price), offered)
  payouts = pay_out(waterfall, company.entrants, cent_size, price)
  Proceeds { price, payouts, cent_size, waterfall }
}

// A holder's lots are added up before anything is rounded. The `entrants` put the holders in order.
fn pay_out(
  waterfall: Waterfall,
  entrants: [Text],
  cent_size: Integer,
  price: Cents,
) -> List<Payout> {
  proved require cent_size.value() > 0 and waterfall.divides(price * cent_size.value())
  claim are_payouts(result, waterfall, cent_size.value(), price)

  var totals = Map<Text, Integer>()
  for name in entrants {
    invariant every _, total in totals { total.value() == 0 }

    totals[name] = zero
  }

  for done, lot in waterfall.lots {
    invariant totals.values().sum(it => it.value())
      == waterfall.lots[..done].sum(it => waterfall.level.exact_net(it))
    invariant every name: Text {
      (totals.get(name) else zero).value()
        == exact_total(name, waterfall.lots[..done], waterfall.level)
    }

    invariant every it in waterfall.lots[..done] { totals.has(it.holder) }

    totals[lot.holder] = (totals.get(lot.holder) else zero).add(waterfall.level.pays(lot))
  }

  proof waterfall.pays_out_the_price(price * cent_size.value())
  holders = totals.keys()
  cents = round_to_cents(totals.values(), cent_size.mul(waterfall.level.weight), price)
  payouts = List.filled_by(holders.size, i => Payout { holder: holders[i], cents: cents[i] })
  prove payouts.map(it => it.cents) == cents
  payouts
}

// All that a sale works out. `Waterfall.divides` has the choices and the ranks.
pub spec fn Proceeds.settles(self, company: Company, price: Cents) -> Bool {
  (lots, cent_size) = (@waterfall.lots, @cent_size.value())
  first_waiting = lots.size - company.waiting.size
  first_invested = first_waiting - company.invested.size
  first_grant = first_invested - company.priced_grants.size
  @price == price
    and cent_size > 0
    and company.table.issued > company.table.held_by(:pool)
    and first_grant >= 0
    and are_other_shares(lots[..first_grant], company)
    and (every i, it in company.priced_grants {
      is_grant_lot(lots[first_grant + i], it, cent_size)
    })
    and (every i, it in company.invested {
      is_invested_lot(lots[first_invested + i], it, cent_size)
    })
    and are_waiting_lots(lots[first_waiting..], company, cent_size)
    and @waterfall.divides(price * cent_size)
    and are_payouts(@payouts, @waterfall, cent_size, price)
}

spec fn exact_total(name: Text, lots: [Lot], level: Level) -> Int {
  lots.sum(lot => if lot.holder == name { level.exact_net(lot) } else { 0 })
}

// Each holder has one payout, which is the exact total of their lots, after costs, in whole cents.
spec fn are_payouts(payouts: [Payout], waterfall: Waterfall, cent_size: Int, price: Int) -> Bool {
  Waterfall { lots, level, .. } = waterfall
  (every j, later in payouts {
    every earlier in payouts[..j] { earlier.holder != later.holder }
  })
    and (every lot in lots {
      any it in payouts { it.holder == lot.holder }
    })
    and any exact: List<Integer> {
      are_rounded(payouts.map(it => it.cents), exact, cent_size * level.weight.value(), price)
        and every i, it in payouts { exact[i].value() == exact_total(it.holder, lots, level) }
    }
}

pub spec fn is_reason_not_to_sell(refusal: Refusal, company: Company) -> Bool {
  held = company.table.issued - company.table.held_by(:pool)
  match refusal {
    :no_shares_yet => company.table.issued == 0
    :only_the_pool => company.table.issued > 0 and held == 0
    :too_many_shares => caps_pass_the_limit(company.waiting.map(it => it.terms), held)
    else => false
  }
}

pub proof fn Proceeds.pays_out_the_price(self, company: Company, price: Cents) {
  require @settles(company, price)
  claim @payouts.sum(it => it.cents) == price and every it in @payouts { it.cents >= 0 }

  @waterfall.pays_out_the_price(price * @cent_size.value())
  prove every it in @payouts {
    exact_total(it.holder, @waterfall.lots, @waterfall.level) >= 0
  }
}

// A grant gets its options times whatever a share gets above its price, and otherwise nothing. In
// that case it pays nothing either, so it leaves the other shares as they'd be without it.
pub proof fn Proceeds.pays_a_grant_its_gain(self, company: Company, price: Cents, at: Int) {
  require @settles(company, price), 0 <= at < company.priced_grants.size

  spec grant = company.priced_grants[at]
  spec (surplus, level) = (@waterfall.surplus, @waterfall.level)
  spec gain = surplus.money.value() * cent - grant.price * @cent_size.value() * surplus.shares
  claim any lot in @waterfall.lots {
    lot.holder == grant.name
      and lot.origin == Origin.grant(grant)
      and if grant.options * gain > 0 {
        level.weight.value() == surplus.shares
          and level.exact_net(lot) * cent == grant.options * gain
      } else {
        level.exact_net(lot) == 0 and lot.cost_paid() == 0 and lot.shares_taken() == 0
      }
  }

  later = company.waiting.size + company.invested.size + company.priced_grants.size - at
  lot = @waterfall.lots[@waterfall.lots.size - later]
  prove is_grant_lot(lot, grant, @cent_size.value())
  @waterfall.pays_preferences_first(price * @cent_size.value())
  @waterfall.pays_out_the_price(price * @cent_size.value())
  prove grant.options * gain
    == (surplus.money.value() * lot.shares - lot.cost.value() * surplus.shares) * cent
}

pub fn Proceeds.paid_to(self, name: Str) -> Int {
  @payouts.first_where(it => it.holder == name)?.cents else 0
}

// The figures below are only for showing, so they're rounded down, as a payout is.

pub fn Proceeds.preferences_in_cents(self) -> i128 {
  var total = zero
  for lot in @waterfall.lots { total = total.add(lot.preference()) }

  rounded_down(total, @cent_size)
}

// What one share gets in millionths, which is what ten thousand of them get in cents.
pub fn Proceeds.per_share(self) -> i128 { part_of(@waterfall.surplus, cent, @cent_size) }

pub type Choice = preference | shares | both

table investors_choice(stance: Stance) -> Choice {
  :always_in => :both
  :opted_in  => :shares
  :opted_out => :preference
}

// What one investment line could take, in cents, and what it does.
pub data Decision {
  key line: Int,
  investor: Text,
  money: Money,
  shares: Shares,
  preference: i128,
  by_shares: i128,
  takes: Choice,
}

pub fn Proceeds.decisions(self) -> List<Decision> {
  unexercised = Unexercised(@waterfall.lots)
  @waterfall.lots.filter_map(lot => {
    some(:investment(line, money)) = lot.origin else return none
    surplus = unexercised.join(@waterfall.surplus.with_shares_of(lot))
    Decision {
      line,
      investor: lot.holder,
      money,
      shares: lot.shares,
      preference: rounded_down(lot.preference(), @cent_size),
      by_shares: part_of(surplus, lot.shares, @cent_size),
      takes: investors_choice(lot.stance),
    }
  })
}

// One priced grant, and the cents that it gets after its cost. It pays that only if it's exercised.
pub data Exercise {
  line: Int,
  name: Text,
  options: Shares,
  price: Money,
  cost: i128,
  is_exercised: Bool,
  cents: Int,
}

pub Exercise is fields.Fields

pub fn Proceeds.exercises(self) -> List<Exercise> {
  level = @waterfall.level
  @waterfall.lots.filter_map(lot => {
    some(:grant(grant)) = lot.origin else return none
    Exercise {
      line: grant.line,
      name: grant.name,
      options: grant.options,
      price: grant.price,
      cost: grant.cost(),
      is_exercised: lot.stance == :opted_in,
      cents: Int(rounded_down(level.pays(lot), @cent_size.mul(level.weight))),
    }
  })
}

// What so many shares get of a surplus, in cents.
fn part_of(surplus: Surplus, shares: Shares, cent_size: Integer) -> i128 {
  if surplus.money.negative or surplus.shares == 0 { return 0 }
  rounded_down(surplus.money.mul_int(shares), cent_size.mul_int(surplus.shares))
}

fn rounded_down(amount: Integer, divisor: Integer) -> i128 {
  division = amount.div_rem_floor(divisor) else panic("the divisor isn't 0")
  division.quotient.to_i128() else panic("the limits keep any figure within an i128")
}
