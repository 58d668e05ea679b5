import ./event { Allotment, FundingRound, Grant, Investment, PoolTarget }
import ./preference { Preference }
import ./units { dollar, whole }

const thousand = 1_000 * dollar

fn founded(shares: Int, pool: Int) -> Company {
  founder = Allotment { line: 0, holder: :person("Maya"), verb: :has, shares }
  options = Allotment { line: 1, holder: :pool, verb: :has, shares: pool }
  Company {}.after(:founding([founder, options])).company
}

fn early(investor: Str, terms: Terms) -> Event {
  :early(EarlyInvestment { line: 0, investor, terms })
}

test "three caps that each promise a third are refused at the third" {
  third = early("Ana", Terms { amount: thousand, cap: 3 * thousand })
  company = founded(100, 0).after(third).company.after(third).company
  expect company.after(third) fails Refusal.whole_company(Promises { early: 100_00, .. })
}

test "nothing can be promised before there are shares" {
  expect Company {}.after(early("Ana", Terms { amount: thousand })) fails Refusal.no_shares_yet
  expect Company {}.after(:top_up(PoolTarget { line: 0, percent: 1 })) fails Refusal.no_shares_yet
}

fn raise(investor: Str, preference: Preference?) -> Event {
  :round(FundingRound {
    name: "Round",
    valuation: :post_money(10 * thousand),
    investments: [Investment { line: 0, investor, amount: thousand }],
    preference,
  })
}

test "a round's terms cover what converts in it, and later rounds keep a senior one's rank" {
  var company = founded(8_000, 1_000)
  for event in [
    raise("North", none),
    early("Ana", Terms { amount: 2 * thousand }),
    :grant(Grant { line: 0, name: "Priya", options: 5 }),
    raise("Harbor", Preference { multiple: 2_00, is_senior: true }),
    raise("North", none),
  ] {
    company = company.after(event).company
  }

  expect company.invested.map(it => "{it.investor} {it.shares} {it.terms.multiple} {it.rank}")
    == ["North 1000 100 0", "Ana 2857 200 1", "Harbor 1428 200 1", "North 1587 100 1"]
  expect company.entrants == ["Maya", "North", "Ana", "Priya", "Ana", "Harbor", "North"]
}

// A plan has money in thousands and whole percentages, in ranges where many rounds can close.
type Small = Int where 10 <= it <= 999
type Large = Int where 4_000 <= it <= 60_000
type Points = Int where 0 <= it <= 70
data Note { amount: Small, cap: Large?, discount: Points }
data Plan { shares: Large, pool: Small?, notes: [Note?; 4], pre: Large, new: Small, target: Points }

data Answer { price: F64, converted: List<F64>, pool: F64 }

// Solves a round as a spreadsheet would, by going round the circular sum in shares until it
// settles. If the terms promise everything, the price sinks away and the answer is none.
fn spreadsheet(plan: Plan, notes: [Note]) -> Answer? {
  old_pool = F64(plan.pool else 0) * 1000.0
  earlier = F64(plan.shares) * 1000.0 + old_pool
  var converted = notes.map(_ => 0.0), top_up = 0.0, last_price = 0.0
  loop {
    capitalization = earlier + converted.sum()
    price = F64(plan.pre) * 1000.0 / (capitalization + top_up)
    if price < 0.000_1 { return none }
    if (price - last_price).abs() < price * 1e-12 {
      return Answer { price, converted, pool: old_pool + top_up }
    }

    total = capitalization + top_up + F64(plan.new) * 10_000.0 / price
    top_up = max(0.0, total * F64(plan.target) / 100.0 - old_pool)
    converted = notes.map(note => {
      discounted = price * F64(100 - note.discount) / 100.0
      capped = note.cap.map(cap => F64(cap) * 1000.0 / capitalization) else discounted
      F64(note.amount) * 1000.0 / min(discounted, capped)
    })

    last_price = price
  }
}

fn prices_paid(notes: [Note], answer: Answer) -> List<F64> {
  List.filled_by(notes.size, i => F64(notes[i].amount) * 1000.0 / answer.converted[i])
}

fn run(plan: Plan, notes: [Note]) -> Company {
  var company = founded(plan.shares * 1000, (plan.pool else 0) * 1000)
  for i, note in notes {
    cap = note.cap.map(it => Money(it * thousand))
    terms = Terms { amount: note.amount * thousand, cap, discount: note.discount * 100 }
    company = company.after(early("Angel {i}", terms)).company
  }

  round = FundingRound {
    name: "Seed",
    valuation: :pre_money(plan.pre * thousand),
    investments: [Investment { line: 0, investor: "Fund", amount: plan.new * 10 * thousand }],
    pool: PoolTarget { line: 0, percent: plan.target * 100 },
  }

  company.after(:round(round)).company
}

test "a round agrees with a spreadsheet that goes round the circular sum" (plan: Plan) {
  notes = plan.notes.filter_map(note => note)
  expected = spreadsheet(plan, notes)
  company = run(plan, notes) catch refusal {
    expect refusal is :whole_company(_) | :price_too_low | :conversion_too_cheap(_)
    is_too_cheap = expected is some(it) and prices_paid(notes, it).any(paid => paid < 0.000_1)
    expect expected is none or (is_too_cheap and refusal is :conversion_too_cheap(_))
    return
  }

  price = F64(company.price else 0) / 1e6
  answer = expected else panic("the round should have been refused")

  // The price is rounded down to a millionth, and the shares may be out by as much in proportion.
  expect -1e-9 <= answer.price - price <= 1.001e-6
  for i, shares in answer.converted {
    paid = prices_paid(notes, answer)[i]
    expect paid > 0.000_099
    held = F64(company.table.held_by(:person("Angel {i}")))
    expect (held - shares).abs() <= 1.001 + shares * 1.02e-6 / paid
  }

  // Five investors may each lose part of a share, and a pool of 70% magnifies every such error.
  pool = F64(company.table.held_by(:pool))
  expect (pool - answer.pool).abs() <= 15.0 + answer.pool * 2e-5 / price
}

test "the pool and the early investors never dilute the new money" (plan: Plan) {
  table = (run(plan, plan.notes.filter_map(note => note)) catch _ { return }).table

  // Rounding may cost the fund part of a share, and give the pool part of one.
  (bought, paid) = (table.held_by(:person("Fund")), plan.new * 10)
  expect i128(bought + 1) * (plan.pre + paid) >= i128(paid) * (table.issued - 1)
}
