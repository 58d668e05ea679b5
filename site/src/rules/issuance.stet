import ./cap_table { CapTable, Holder }
import ./event { PoolTarget }
import ./units { Shares }

pub type Cause = allotment | conversion | purchase | top_up
pub data Issue { line: Int, holder: Holder, shares: Shares, cause: Cause }

pub fn Issue.shares_for(self, holder: Holder) -> Shares {
  if @holder == holder { @shares } else { 0 }
}

// The new shares of one event. They account for every difference between the two tables.
pub type Issuance {
  pub readonly before: CapTable,
  pub readonly issues: List<Issue>,
  pub readonly after: CapTable,
}
  claim @after.issued == @before.issued + @issues.sum(issue => issue.shares)
  claim every holder: Holder {
    @after.held_by(holder)
      == @before.held_by(holder) + @issues.sum(issue => issue.shares_for(holder))
  }

pub fn Issuance.new(table: CapTable) -> Issuance {
  Issuance { before: table, issues: [], after: table }
}

pub fn Issuance.add(edit self, issue: Issue) {
  @after.issue(issue.holder, issue.shares)
  @issues.push(issue)
}

pub fn Issuance.top_up(edit self, target: PoolTarget) {
  shares = @after.top_up(target.percent)
  if shares > 0 {
    @issues.push(Issue { line: target.line, holder: :pool, shares, cause: :top_up })
  }
}
