// Sorts a company's shares and money into the lots that a sale pays.
//
// Each millionth is split into `parts`, so that the discounts' extras are whole, and each of those
// into a hundred units, so that the multiples are. A cent is `cent_size` units.
import big { Integer }
import ./company { Company }
import ./event { EarlyInvestment, PricedGrant }
import ./invested { Invested, latest_rank }
import ./unconverted { are_cap_shares, cap_shares, caps_pass_the_limit, discount_extra }
import ./units { Shares, cent, whole }
import ./waterfall { Lot, Origin }

// Shares that no investment bought, and free options, have no preference to give up or cost to pay.
pub fn other_shares(company: Company) -> List<Lot> {
  claim are_other_shares(result, company)

  var others = Map<Text, Shares>()
  for holder, held in company.table.holdings {
    invariant every name: Text {
      (others.get(name) else 0)
        == if _rest.has(:person(name)) { 0 } else { company.table.held_by(:person(name)) }
    }

    if holder is :person(name) { others[name] = held }
  }

  for done, it in company.invested {
    invariant every name: Text {
      (others.get(name) else 0)
        == company.table.held_by(:person(name)) - bought_by(name, company.invested[..done])
    }

    others[it.investor] = (others.get(it.investor) else 0) - it.shares
  }

  for done, it in company.priced_grants {
    invariant every name: Text {
      (others.get(name) else 0)
        == company.table.held_by(:person(name))
          - bought_by(name, company.invested)
          - granted_to(name, company.priced_grants[..done])
    }

    others[it.name] = (others.get(it.name) else 0) - it.options
  }

  others.map((holder, shares) => Lot { holder, shares, stance: :always_in })
}

pub fn grant_lot(grant: PricedGrant, parts: Integer) -> Lot {
  claim is_grant_lot(result, grant, 100 * cent * parts.value()) and result.stance == :opted_in

  Lot {
    holder: grant.name,
    origin: :grant(grant),
    shares: grant.options,
    cost: parts.mul(Integer.from_i128(grant.cost())).mul_int(100),
    stance: :opted_in,
  }
}

pub fn invested_lot(invested: Invested, parts: Integer) -> Lot {
  claim is_invested_lot(result, invested, 100 * cent * parts.value())
    and result.stance != :opted_out

  Invested { line, investor, money, shares, terms, rank } = invested
  Lot {
    holder: investor,
    origin: :investment(line, money),
    shares,
    rank,
    ranked: parts.mul_int(money).mul_int(terms.multiple),
    stance: if terms.is_participating { :always_in } else { :opted_in },
  }
}

pub fn waiting_lots(company: Company, parts: Integer) -> List<Lot> {
  proved require parts.value() > 0
  proved require every it in company.waiting { parts.value() % (whole - it.terms.discount) == 0 }
  claim if succeeds {
    are_waiting_lots(result, company, 100 * cent * parts.value())
  }

  claim if succeeds {
    every lot in result { lot.stance == :opted_in }
  }

  spec held = company.table.issued - company.table.held_by(:pool)
  claim if fails refusal {
    refusal == :too_many_shares and caps_pass_the_limit(company.waiting.map(it => it.terms), held)
  }

  (table, waiting) = (company.table, company.waiting)
  shares = cap_shares(waiting.map(it => it.terms), table.issued - table.held_by(:pool))
  rank = latest_rank(company.invested)
  lots = List.filled_by(waiting.size, i => waiting_lot(waiting[i], shares[i], rank, parts))
  prove lots.map(lot => lot.shares) == shares
  lots
}

fn waiting_lot(investment: EarlyInvestment, shares: Shares, rank: Size, parts: Integer) -> Lot {
  proved require parts.value() > 0 and parts.value() % (whole - investment.terms.discount) == 0
  claim is_waiting_lot(result, investment, 100 * cent * parts.value())
  claim result.shares == shares and result.rank == rank and result.stance == :opted_in

  EarlyInvestment { line, investor, terms } = investment
  Lot {
    holder: investor,
    origin: :investment(line, terms.amount),
    shares,
    rank,
    ranked: parts.mul_int(terms.amount).mul_int(100),
    extra: discount_extra(terms, parts).mul_int(100),
    stance: :opted_in,
  }
}

// Each person has a lot of the shares that they didn't buy and needn't pay for. The pool has none.
pub spec fn are_other_shares(lots: [Lot], company: Company) -> Bool {
  (every lot in lots {
    lot.origin is none and lot.due() == 0 and lot.cost.value() == 0 and lot.stance == :always_in
  })
    and every name: Text {
      lots.sum(lot => if lot.holder == name { lot.shares } else { 0 })
        == company.table.held_by(:person(name))
          - bought_by(name, company.invested)
          - granted_to(name, company.priced_grants)
    }
}

spec fn bought_by(name: Text, invested: [Invested]) -> Int {
  invested.sum(it => if it.investor == name { it.shares } else { 0 })
}

spec fn granted_to(name: Text, grants: [PricedGrant]) -> Int {
  grants.sum(it => if it.name == name { it.options } else { 0 })
}

// Its cost is its options times its price, and it has no preference.
pub spec fn is_grant_lot(lot: Lot, it: PricedGrant, cent_size: Int) -> Bool {
  (lot.holder, lot.shares) == (it.name, it.options)
    and lot.origin == Origin.grant(it)
    and lot.cost.value() * cent == it.options * it.price * cent_size
    and lot.due() == 0
    and lot.stance != :always_in
}

// Its preference is its money times the multiple.
pub spec fn is_invested_lot(lot: Lot, it: Invested, cent_size: Int) -> Bool {
  (lot.holder, lot.shares, lot.rank) == (it.investor, it.shares, it.rank)
    and lot.origin == Origin.investment(it.line, it.money)
    and lot.ranked.value() * cent * 100 == it.money * it.terms.multiple * cent_size
    and lot.extra.value() == 0
    and lot.cost.value() == 0
    and (lot.stance == :always_in) == it.terms.is_participating
}

pub spec fn are_waiting_lots(lots: [Lot], company: Company, cent_size: Int) -> Bool {
  held = company.table.issued - company.table.held_by(:pool)
  lots.size == company.waiting.size
    and are_cap_shares(lots.map(lot => lot.shares), company.waiting.map(it => it.terms), held)
    and every i, lot in lots {
      is_waiting_lot(lot, company.waiting[i], cent_size)
        and lot.rank == latest_rank(company.invested)
    }
}

// Its ranked preference is its money, and the extra raises that to money ÷ (1 − discount).
spec fn is_waiting_lot(lot: Lot, it: EarlyInvestment, cent_size: Int) -> Bool {
  lot.holder == it.investor
    and lot.origin == Origin.investment(it.line, it.terms.amount)
    and lot.ranked.value() * cent == it.terms.amount * cent_size
    and lot.due() * (whole - it.terms.discount) == lot.ranked.value() * whole
    and lot.cost.value() == 0
    and lot.stance != :always_in
}
