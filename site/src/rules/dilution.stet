// Divides a drop in someone's stake among the issues of shares that caused it.
//
// The issues of one event happen together, so each takes a part in proportion to its shares,
// whatever order they were typed in. Shares that go to the holder herself win some of it back.
import ./cap_table { Holder }
import ./issuance { Issuance, Issue }
import ./units { Shares, percent_of, whole }

// `points` is in hundredths of a percentage point, and is negative for a gain.
pub data Part { issue: Issue, points: Int }

// What an issue cost the holder, exactly, as a fraction of `scale`.
fn cost(issuance: Issuance, issue: Issue, holder: Holder) -> i128 {
  before = issuance.before
  i128(before.held_by(holder)) * issue.shares - i128(before.issued) * issue.shares_for(holder)
}

fn scale(issuance: Issuance) -> i128 { i128(issuance.before.issued) * issuance.after.issued }

// Whether a part is less than a hundredth of a point from its exact cost.
spec fn is_close(part: Part, issuance: Issuance, holder: Holder) -> Bool {
  (old_total, new_total) = (issuance.before.issued, issuance.after.issued)
  lost = issuance.before.held_by(holder) * part.issue.shares
  gained = old_total * part.issue.shares_for(holder)
  error = part.points * (old_total * new_total) - (lost - gained) * whole
  -(old_total * new_total) < error < old_total * new_total
}

pub fn divide(issuance: Issuance, holder: Holder) -> List<Part> {
  require issuance.before.issued > 0
  claim result.map(part => part.issue) == issuance.issues

  // The parts add up to the drop as the page shows it, with nothing lost in rounding.
  claim result.sum(part => part.points)
    == issuance.before.stake(holder) - issuance.after.stake(holder)

  claim every part in result { is_close(part, issuance, holder) }

  // Rounding the running stake, and not each part, is what makes them add up.
  held = issuance.before.held_by(holder)
  var left = i128(held) * issuance.after.issued
  var stake = percent_of(left, scale(issuance))
  var parts = List<Part>()
  for done, issue in issuance.issues {
    invariant left
      == held * (issuance.after.issued - issuance.issues[..done].sum(it => it.shares))
        + issuance.before.issued * issuance.issues[..done].sum(it => it.shares_for(holder))
    invariant parts.sum(part => part.points) == issuance.before.stake(holder) - stake
    invariant stake == percent_of(left, scale(issuance))

    left -= cost(issuance, issue, holder)
    next_stake = percent_of(left, scale(issuance))
    part = Part { issue, points: Int(stake - next_stake) }
    prove is_close(part, issuance, holder)
    parts.push(part)
    stake = next_stake
  }

  prove left == issuance.before.issued * issuance.after.held_by(holder)
  proof scaling_keeps_a_percent(
    issuance.after.held_by(holder),
    issuance.after.issued,
    issuance.before.issued,
  )
  parts
}

proof fn scaling_keeps_a_percent(part: Shares, total: Shares, factor: Shares) {
  require total > 0, factor > 0
  claim percent_of(i128(factor) * part, i128(factor) * total) == percent_of(part, total)
}
