// A company, and what each event does to it.
import ./cap_table { CapTable }
import ./closing { Closing, close }
import ./early { Terms }
import ./event { EarlyInvestment, Event }
import ./issuance { Issuance, Issue }
import ./refusal { Promises, Refusal }
import ./units { Money, divide_up, max_money, percent_of }

// `waiting` has the early investments that haven't converted, and `price` is the last round's.
pub data Company {
  table: CapTable = CapTable(),
  waiting: List<EarlyInvestment> = [],
  price: Money? = none,
}

// Only a round has a `closing`.
pub data Outcome { company: Company, issuance: Issuance, closing: Closing? = none }

// What a cap promises out of a company worth `max_money`. It rounds up, so that three thirds count
// as the whole.
fn promised_by_cap(terms: Terms) -> i128 {
  claim if terms.cap is some(cap) { result * cap >= terms.amount * max_money }

  cap = terms.cap else return 0
  divide_up(i128(terms.amount) * max_money, cap)
}

fn promised_by_caps(waiting: [EarlyInvestment]) -> i128 {
  waiting.sum(investment => promised_by_cap(investment.terms))
}

pub fn Company.after(self, event: Event) -> Outcome {
  claim if succeeds { identical(result.company.table, result.issuance.after) }

  // Caps that add up to the whole company are refused at once, without waiting for a round.
  claim if succeeds and event is :early(_) { promised_by_caps(result.company.waiting) < max_money }

  // An early investment waits until the next round, and never converts twice.
  claim if succeeds {
    match event {
      :round(_) => result.company.waiting.is_empty()
      :early(investment) => result.company.waiting == @waiting + [investment]
      else => result.company.waiting == @waiting
    }
  }

  var next = self, issuance = Issuance(@table)
  match event {
    :allot(allotments) => for it in allotments {
      issuance.add(Issue { line: it.line, holder: it.holder, shares: it.shares, cause: :allotment })
    }
    :grant(name, options) => {
      next.table.grant(name, options)
      issuance = Issuance(next.table)
    }
    :top_up(target) => {
      if @table.issued == 0 { fail Refusal.no_shares_yet }
      issuance.top_up(target)
    }
    :early(investment) => {
      if @table.issued == 0 { fail Refusal.no_shares_yet }
      next.waiting.push(investment)
      promised = promised_by_caps(next.waiting)
      if promised >= max_money {
        fail Refusal.whole_company(Promises { early: percent_of(promised, max_money) })
      }
    }
    :round(round) => {
      closing = close(round, @table, @waiting)
      company = Company { table: closing.issuance.after, price: closing.price }
      return Outcome { company, issuance: closing.issuance, closing }
    }
  }

  next.table = issuance.after
  Outcome { company: next, issuance }
}
