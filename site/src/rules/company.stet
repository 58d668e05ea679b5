// A company, and what each event does to it.
import ./cap_table { CapTable, Holder }
import ./closing { Closing, close, is_reason_to_refuse }
import ./early { Terms }
import ./event { Allotment, EarlyInvestment, Event }
import ./issuance { Issuance, Issue }
import ./refusal { Promises, Refusal }
import ./units { Money, divide_up, max_money, max_shares, percent_of }

// `waiting` has the early investments that haven't converted, and `price` is the last round's.
pub data Company {
  table: CapTable = CapTable(),
  waiting: List<EarlyInvestment> = [],
  price: Money? = none,
}

// Only a round has a `closing`.
pub data Outcome { company: Company, issuance: Issuance, closing: Closing? = none }

// What a cap promises out of a company worth `max_money`. It rounds up, so that three thirds count
// as the whole.
fn promised_by_cap(terms: Terms) -> i128 {
  claim if terms.cap is some(cap) { result * cap >= terms.amount * max_money }

  cap = terms.cap else return 0
  divide_up(i128(terms.amount) * max_money, cap)
}

fn promised_by_caps(waiting: [EarlyInvestment]) -> i128 {
  claim (result >= max_money) == caps_promise_everything(waiting)

  waiting.sum(investment => promised_by_cap(investment.terms))
}

// Whether the parts that the caps promise, each rounded up at its 18th place, come to one or more.
spec fn caps_promise_everything(waiting: [EarlyInvestment]) -> Bool {
  waiting.sum(it => if it.terms.cap is some(cap) {
    (it.terms.amount * max_money).ceil_div(cap)
  } else {
    0
  }) >= max_money
}

pub fn Company.after(self, event: Event) -> Outcome {
  claim if succeeds { result.follows(self, event) }
  claim if fails refusal { @has_reason_to_refuse(event, refusal) }

  // Caps that add up to the whole company are refused at once, without waiting for a round.
  claim if succeeds and event is :early(_) { not caps_promise_everything(result.company.waiting) }

  // An early investment waits until the next round, and never converts twice.
  claim if succeeds {
    match event {
      :round(_) => result.company.waiting.is_empty()
      :early(investment) => result.company.waiting == @waiting + [investment]
      else => result.company.waiting == @waiting
    }
  }

  var next = self, issuance = Issuance(@table)
  match event {
    :allot(allotments) => for done, it in allotments {
      invariant identical(issuance.before, @table)
        and are_allotted(allotments[..done], issuance.issues)

      issuance.add(Issue { line: it.line, holder: it.holder, shares: it.shares, cause: :allotment })
    }
    :grant(name, options) => {
      next.table.grant(name, options)
      issuance = Issuance(next.table)
    }
    :top_up(target) => {
      if @table.issued == 0 { fail Refusal.no_shares_yet }
      issuance.top_up(target)
    }
    :early(investment) => {
      if @table.issued == 0 { fail Refusal.no_shares_yet }
      next.waiting.push(investment)
      promised = promised_by_caps(next.waiting)
      if promised >= max_money {
        fail Refusal.whole_company(Promises { early: percent_of(promised, max_money) })
      }
    }
    :round(round) => {
      closing = close(round, @table, @waiting)
      company = Company { table: closing.issuance.after, price: closing.price }
      return Outcome { company, issuance: closing.issuance, closing }
    }
  }

  next.table = issuance.after
  Outcome { company: next, issuance }
}

// All that an event does to the company that it finds.
pub spec fn Outcome.follows(self, before: Company, event: Event) -> Bool {
  // A grant moves shares and issues none, so its issuance starts once they've moved.
  starts_from_the_table = event is :grant(_, _) or identical(@issuance.before, before.table)
  keeps_the_price = @closing is none and @company.price == before.price
  changes_only_the_table = keeps_the_price and @company.waiting == before.waiting

  starts_from_the_table and identical(@company.table, @issuance.after) and match event {
    :allot(allotments) => changes_only_the_table and are_allotted(allotments, @issuance.issues)
    :grant(name, options) => changes_only_the_table
      and @issuance.issues.is_empty()
      and is_granted(before.table, @company.table, name, options)
    :top_up(target) =>
      changes_only_the_table and before.table.issued > 0 and @issuance.ends_by_topping_up(0, target)
    :early(investment) => keeps_the_price
      and before.table.issued > 0
      and identical(@company.table, before.table)
      and @issuance.issues.is_empty()
      and @company.waiting == before.waiting + [investment]
      and not caps_promise_everything(@company.waiting)
    :round(round) => @closing is some(closing)
      and closing.settles(round, before.table, before.waiting)
      and identical(@issuance, closing.issuance)
      and @company.price == closing.price
      and @company.waiting.is_empty()
  }
}

spec fn are_allotted(allotments: [Allotment], issues: [Issue]) -> Bool {
  issues == allotments.map(it => Issue {
    line: it.line,
    holder: it.holder,
    shares: it.shares,
    cause: :allotment,
  })
}

spec fn is_granted(before: CapTable, after: CapTable, name: Text, options: Int) -> Bool {
  after.issued == before.issued and every holder: Holder {
    after.held_by(holder) - before.held_by(holder) == match holder {
      :pool => -options
      :person(person) => if person == name { options } else { 0 }
    }
  }
}

// An event is refused only for a reason that's true of it.
pub spec fn Company.has_reason_to_refuse(self, event: Event, refusal: Refusal) -> Bool {
  match (event, refusal) {
    (:allot(allotments), :too_many_shares) =>
      @table.issued + allotments.sum(it => it.shares) > max_shares
    (:grant(_, options), :pool_too_small(left)) => left == @table.held_by(:pool) and options > left
    (:top_up(_) | :early(_), :no_shares_yet) => @table.issued == 0
    (:top_up(target), :too_many_shares) => @table.is_out_of_reach(target.percent)
    (:early(investment), :whole_company(_)) => caps_promise_everything(@waiting + [investment])
    (:round(round), _) => is_reason_to_refuse(refusal, round, @table, @waiting)
    else => false
  }
}

// The chart measures a drop between two moments' tables, and `divide` between an issuance's own.
pub proof fn Outcome.issuance_has_the_drop(self, before: Company, event: Event, name: Text) {
  require @follows(before, event)
  require @company.table.stake(:person(name)) < before.table.stake(:person(name))
  claim identical(@issuance.before, before.table) and identical(@issuance.after, @company.table)
}
