// A company, and what each event does to it.
import ./cap_table { CapTable, Holder }
import ./closing { Closing, close, is_reason_to_refuse }
import ./early { Terms }
import ./event { Allotment, EarlyInvestment, Event, FundingRound, Grant, PoolTarget, PricedGrant }
import ./invested { Invested, are_invested_in, invested_in }
import ./issuance { Issuance, Issue }
import ./refusal { Promises, Refusal }
import ./sale { Proceeds, is_reason_not_to_sell, sell }
import ./units { Cents, Money, divide_up, max_money, max_shares, percent_of }

// `waiting` has the early investments that haven't converted, and `price` is the last round's.
// `entrants` names someone each time that they get shares or options or invest, in order.
pub data Company {
  table: CapTable = CapTable(),
  waiting: List<EarlyInvestment> = [],
  price: Money? = none,
  invested: List<Invested> = [],
  priced_grants: List<PricedGrant> = [],
  entrants: List<Text> = [],
}

pub data RefusedLine { line: Int, refusal: Refusal }

// Only a round has a `closing`, and only a sale has `proceeds`. Only the founding has `refused`
// lines, which it goes on without.
pub data Outcome {
  company: Company,
  issuance: Issuance,
  closing: Closing? = none,
  proceeds: Proceeds? = none,
  refused: List<RefusedLine> = [],
}

// What a cap promises out of a company worth `max_money`. It rounds up, so that three thirds count
// as the whole.
fn promised_by_cap(terms: Terms) -> i128 {
  claim if terms.cap is some(cap) { result * cap >= terms.amount * max_money }

  cap = terms.cap else return 0
  divide_up(i128(terms.amount) * max_money, cap)
}

fn promised_by_caps(waiting: [EarlyInvestment]) -> i128 {
  claim (result >= max_money) == caps_promise_everything(waiting)

  waiting.sum(investment => promised_by_cap(investment.terms))
}

// Whether the parts that the caps promise, each rounded up at its 18th place, come to one or more.
spec fn caps_promise_everything(waiting: [EarlyInvestment]) -> Bool {
  waiting.sum(it => if it.terms.cap is some(cap) {
    (it.terms.amount * max_money).ceil_div(cap)
  } else {
    0
  }) >= max_money
}

pub fn Company.after(self, event: Event) -> Outcome {
  claim if succeeds { result.follows(self, event) }
  claim if fails refusal { @has_reason_to_refuse(event, refusal) }

  // The other two claims say what `follows` doesn't.

  // A round is worked out from the holdings and the waiting money alone, so no exercise price
  // changes it.
  claim if succeeds and event is :round(round) {
    close(round, @table, @waiting) returns closing and identical(result.closing, some(closing))
  }

  // Saying how many shares someone has never adds to what they already hold.
  claim if succeeds {
    match event {
      :founding(allotments) => counts_nobody_twice(allotments, @table, result.company.table)
      :allot(allotment) => counts_nobody_twice([allotment], @table, result.company.table)
      else => true
    }
  }

  match event {
    :founding(allotments) => @after_founding(allotments)
    :allot(allotment) => @after_allotment(allotment)
    :grant(grant) => @after_grant(grant)
    :top_up(target) => @after_top_up(target)
    :early(investment) => @after_early(investment)
    :round(round) => @after_round(round)
    :sale(price) => @after_sale(price)
  }
}

fn Company.after_founding(self, allotments: [Allotment]) -> Outcome {
  var issuance = Issuance(@table), refused = List<RefusedLine>()
  for done, it in allotments {
    invariant identical(issuance.before, @table)
      and are_allotted(allotments[..done], @table, issuance.issues, refused)
    invariant counts_nobody_twice(allotments[..done], @table, issuance.after)

    issuance.allot(it) catch refusal { refused.push(RefusedLine { line: it.line, refusal }) }
  }

  Outcome { company: @with_issued(issuance), issuance, refused }
}

fn Company.after_allotment(self, allotment: Allotment) -> Outcome {
  var issuance = Issuance(@table)
  issuance.allot(allotment)
  Outcome { company: @with_issued(issuance), issuance }
}

fn Company.after_grant(self, grant: Grant) -> Outcome {
  var company = self
  company.table.grant(grant.name, grant.options)
  company.entrants.push(grant.name)
  if grant.priced() is some(priced) { company.priced_grants.push(priced) }
  Outcome.with_no_issues(company)
}

fn Company.after_top_up(self, target: PoolTarget) -> Outcome {
  if @table.issued == 0 { fail Refusal.no_shares_yet }
  var issuance = Issuance(@table)
  issuance.top_up(target)
  Outcome { company: @with_issued(issuance), issuance }
}

fn Company.after_early(self, investment: EarlyInvestment) -> Outcome {
  if @table.issued == 0 { fail Refusal.no_shares_yet }
  var company = self
  company.waiting.push(investment)
  company.entrants.push(investment.investor)
  promised = promised_by_caps(company.waiting)
  if promised >= max_money {
    fail Refusal.whole_company(Promises { early: percent_of(promised, max_money) })
  }

  Outcome.with_no_issues(company)
}

fn Company.after_round(self, round: FundingRound) -> Outcome {
  closing = close(round, @table, @waiting)
  var company = @with_issued(closing.issuance)
  company.waiting = []
  company.price = closing.price
  company.invested += invested_in(round, closing, @invested)
  Outcome { company, issuance: closing.issuance, closing }
}

fn Company.after_sale(self, price: Cents) -> Outcome {
  Outcome { ..Outcome.with_no_issues(self), proceeds: sell(self, price) }
}

fn Company.with_issued(self, issuance: Issuance) -> Company {
  Company { ..self, table: issuance.after, entrants: @entrants + issuance.recipients() }
}

fn Outcome.with_no_issues(take company: Company) -> Outcome {
  issuance = Issuance(company.table)
  Outcome { company, issuance }
}

// All that an event does to the company that it finds.
pub spec fn Outcome.follows(self, before: Company, event: Event) -> Bool {
  // A grant moves shares and issues none, so its issuance starts once they've moved.
  starts_from_the_table = event is :grant(_) or identical(@issuance.before, before.table)
  keeps_the_price = @closing is none and @company.price == before.price
  changes_only_the_table = keeps_the_price and @company.waiting == before.waiting
  if event is not :founding(_) and not @refused.is_empty() { return false }
  if event is not :round(_) and @company.invested != before.invested { return false }
  if event is not :grant(_) and @company.priced_grants != before.priced_grants { return false }
  if event is not :sale(_) and @proceeds is not none { return false }

  starts_from_the_table and identical(@company.table, @issuance.after) and match event {
    :founding(allotments) =>
      changes_only_the_table and are_allotted(allotments, before.table, @issuance.issues, @refused)
    :allot(allotment) => changes_only_the_table
      and @issuance.issues is [issue]
      and is_allotted(allotment, before.table, [], issue)
    :grant(grant) => changes_only_the_table
      and @issuance.issues.is_empty()
      and is_granted(before.table, @company.table, grant.name, grant.options)
      and if grant.price is some(price) {
        priced = PricedGrant { line: grant.line, name: grant.name, options: grant.options, price }
        @company.priced_grants == before.priced_grants + [priced]
      } else {
        @company.priced_grants == before.priced_grants
      }
    :top_up(target) =>
      changes_only_the_table and before.table.issued > 0 and @issuance.ends_by_topping_up(0, target)
    // It waits. Caps that add up to the whole company are refused at once, without a round.
    :early(investment) => keeps_the_price
      and before.table.issued > 0
      and identical(@company.table, before.table)
      and @issuance.issues.is_empty()
      and @company.waiting == before.waiting + [investment]
      and not caps_promise_everything(@company.waiting)
    // All that was waiting converts, and never does so twice.
    :round(round) => @closing is some(closing)
      and closing.settles(round, before.table, before.waiting)
      and identical(@issuance, closing.issuance)
      and @company.price == closing.price
      and @company.waiting.is_empty()
      and @company.invested.size >= before.invested.size
      and @company.invested[..before.invested.size] == before.invested
      and are_invested_in(
        @company.invested[before.invested.size..],
        round,
        closing,
        before.invested,
      )
    :sale(price) => identical(@company, before)
      and @closing is none
      and @issuance.issues.is_empty()
      and @proceeds is some(proceeds)
      and proceeds.settles(before, price)
  }
}

// What stops an allotment, if anything, once its event has added the `earlier` issues to `table`.
spec fn reason_against(allotment: Allotment, table: CapTable, earlier: [Issue]) -> Refusal? {
  held = table.held_by(allotment.holder) + earlier.sum(issue => issue.shares_for(allotment.holder))
  if allotment.verb == :has and held > 0 { return :already_holds(allotment.holder) }

  issued = table.issued + earlier.sum(issue => issue.shares)
  if issued + allotment.shares > max_shares { :too_many_shares } else { none }
}

spec fn is_allotted(allotment: Allotment, table: CapTable, earlier: [Issue], issue: Issue) -> Bool {
  reason_against(allotment, table, earlier) is none
    and (issue.line, issue.holder, issue.shares)
      == (allotment.line, allotment.holder, allotment.shares)
    and issue.cause == :allotment
}

// In order, each line is either one issue or one refusal, whose reason was true just before it.
spec fn are_allotted(
  allotments: [Allotment],
  table: CapTable,
  issues: [Issue],
  refused: [RefusedLine],
) -> Bool {
  last = allotments.last() else return issues.is_empty() and refused.is_empty()
  earlier = allotments[..allotments.size - 1]
  is_issued = issues.last() is some(issue)
    and is_allotted(last, table, issues[..issues.size - 1], issue)
    and are_allotted(earlier, table, issues[..issues.size - 1], refused)
  is_refused = refused.last() is some(it)
    and it.line == last.line
    and reason_against(last, table, issues) == it.refusal
    and are_allotted(earlier, table, issues, refused[..refused.size - 1])
  is_issued or is_refused
}

// Unless a line says that they get more, a holder keeps what they held. If that was nothing, they
// may end with the figure on one of their lines, but never with a sum of several.
spec fn counts_nobody_twice(allotments: [Allotment], before: CapTable, after: CapTable) -> Bool {
  every holder: Holder {
    (held, holds) = (before.held_by(holder), after.held_by(holder))
    holds == held or any it in allotments {
      it.holder == holder and (it.verb == :gets or (held == 0 and holds == it.shares))
    }
  }
}

spec fn is_granted(before: CapTable, after: CapTable, name: Text, options: Int) -> Bool {
  after.issued == before.issued and every holder: Holder {
    after.held_by(holder) - before.held_by(holder) == match holder {
      :pool => -options
      :person(person) => if person == name { options } else { 0 }
    }
  }
}

// An event is refused only for a reason that's true of it.
pub spec fn Company.has_reason_to_refuse(self, event: Event, refusal: Refusal) -> Bool {
  match (event, refusal) {
    (:allot(allotment), _) => reason_against(allotment, @table, []) == refusal
    (:grant(grant), :pool_too_small(left)) => left == @table.held_by(:pool) and grant.options > left
    (:top_up(_) | :early(_), :no_shares_yet) => @table.issued == 0
    (:top_up(target), :too_many_shares) => @table.is_out_of_reach(target.percent)
    (:early(investment), :whole_company(_)) => caps_promise_everything(@waiting + [investment])
    (:round(round), _) => is_reason_to_refuse(refusal, round, @table, @waiting)
    (:sale(_), _) => is_reason_not_to_sell(refusal, self)
    else => false
  }
}

// The chart measures a drop between two moments' tables, and `divide` between an issuance's own.
pub proof fn Outcome.issuance_has_the_drop(self, before: Company, event: Event, name: Text) {
  require @follows(before, event)
  require @company.table.stake(:person(name)) < before.table.stake(:person(name))
  claim identical(@issuance.before, before.table) and identical(@issuance.after, @company.table)
}
