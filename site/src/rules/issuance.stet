import ./cap_table { CapTable, Holder }
import ./event { Allotment, PoolTarget }
import ./refusal { Refusal }
import ./units { Shares, whole }

pub type Cause = allotment | conversion | purchase | top_up
pub data Issue { line: Int, holder: Holder, shares: Shares, cause: Cause }

pub fn Issue.shares_for(self, holder: Holder) -> Shares {
  if @holder == holder { @shares } else { 0 }
}

pub spec fn Issue.gives(self, holder: Holder, shares: Int, line: Int, cause: Cause) -> Bool {
  @holder == holder and @shares == shares and shares > 0 and @line == line and @cause == cause
}

// The new shares of one event. They account for every difference between the two tables.
pub type Issuance {
  pub readonly before: CapTable,
  pub readonly issues: List<Issue>,
  pub readonly after: CapTable,
}
  claim @after.issued == @before.issued + @issues.sum(issue => issue.shares)
  claim every holder: Holder {
    @after.held_by(holder)
      == @before.held_by(holder) + @issues.sum(issue => issue.shares_for(holder))
  }

pub fn Issuance.new(table: CapTable) -> Issuance {
  Issuance { before: table, issues: [], after: table }
}

pub fn Issuance.add(edit self, issue: Issue) {
  @after.issue(issue.holder, issue.shares)
  @issues.push(issue)
}

pub fn Issuance.allot(edit self, allotment: Allotment) {
  Allotment { line, holder, verb, shares } = allotment
  if verb == :has and @after.held_by(holder) > 0 { fail Refusal.already_holds(holder) }
  @add(Issue { line, holder, shares, cause: :allotment })
}

pub fn Issuance.top_up(edit self, target: PoolTarget) {
  shares = @after.top_up(target.percent)
  if shares > 0 {
    @issues.push(Issue { line: target.line, holder: :pool, shares, cause: :top_up })
  }
}

// The person that each issue went to, leaving out the pool's.
pub fn Issuance.recipients(self) -> List<Text> {
  @issues.filter_map(issue => if issue.holder is :person(name) { name } else { none })
}

// Only a top-up follows the first `count` issues. It's the fewest shares that bring the pool to its
// target once everything else is counted, and there's none if the pool has enough or no target.
pub spec fn Issuance.ends_by_topping_up(self, count: Int, pool_target: PoolTarget?) -> Bool {
  pool = @after.held_by(:pool)
  added = pool - @before.held_by(:pool)
  is_left_alone = @issues.size == count and added == 0
  target = pool_target else return is_left_alone
  is_topped_up = @issues.size == count + 1
    and @issues.last() is some(issue)
    and issue.gives(:pool, added, target.line, :top_up)
    and (pool - 1) * whole < target.percent * (@after.issued - 1)
  pool * whole >= target.percent * @after.issued and (is_left_alone or is_topped_up)
}
