// Who holds how many shares. The count is fully diluted, so it includes options and the pool.
import ./refusal { Refusal }
import ./units { Percent, Shares, divide_up, max_shares, percent_of, whole }

// The pool holds the options that haven't been granted yet.
pub type Holder = pool | person(name: Text)

pub type CapTable { pub readonly holdings: Map<Holder, Shares>, pub readonly issued: Shares }
  // The holdings always add up to the total issued.
  claim @issued == @holdings.values().sum()

pub fn CapTable.new() -> CapTable { CapTable { holdings: Map(), issued: 0 } }

pub fn CapTable.held_by(self, holder: Holder) -> Shares { @holdings.get(holder) else 0 }

// A holder's part of the company, to the nearest hundredth of a point.
pub fn CapTable.stake(self, holder: Holder) -> Int {
  claim 2 * (result * @issued - @held_by(holder) * whole).abs() <= @issued

  if @issued == 0 { 0 } else { Int(percent_of(@held_by(holder), @issued)) }
}

pub fn CapTable.issue(edit self, holder: Holder, shares: Int) {
  require shares >= 0
  claim fails == (old @issued + shares > max_shares)
  claim if fails { identical(self, old self) }
  claim if succeeds { @issued == old @issued + shares }
  claim if succeeds { @held_by(holder) == old @held_by(holder) + shares }
  claim every other: Holder {
    other == holder or @held_by(other) == (old self).held_by(other)
  }

  if shares > max_shares - @issued { fail Refusal.too_many_shares }
  if shares == 0 { return }
  @holdings[holder] = @held_by(holder) + shares
  @issued += shares
}

// Moves options from the pool to a person, which dilutes nobody.
pub fn CapTable.grant(edit self, name: Str, options: Shares) {
  claim fails == (options > old @held_by(:pool))
  claim if fails { identical(self, old self) }
  claim @issued == old @issued
  claim if succeeds { @held_by(:pool) == old @held_by(:pool) - options }
  claim if succeeds {
    @held_by(:person(name)) == old @held_by(:person(name)) + options
  }

  claim every other: Holder {
    other == :pool or other == :person(name) or @held_by(other) == (old self).held_by(other)
  }

  (left, held) = (@held_by(:pool), @held_by(:person(name)))
  if options > left { fail Refusal.pool_too_small(left) }
  @holdings[:pool] = left - options
  @holdings[:person(name)] = held + options
}

// Issues the fewest shares that bring the pool to `target`, and returns how many that took. They
// also swell the total that the pool is measured against, which is why it divides by the rest.
pub fn CapTable.top_up(edit self, target: Percent) -> Shares {
  claim fails == (old self).is_out_of_reach(target)
  claim if fails { identical(self, old self) }
  claim if succeeds { @issued == old @issued + result }
  claim if succeeds { @held_by(:pool) * whole >= target * @issued }
  claim if succeeds and result > 0 { (@held_by(:pool) - 1) * whole < target * (@issued - 1) }
  claim every other: Holder {
    other == :pool or @held_by(other) == (old self).held_by(other)
  }

  shortfall = target * @issued - @held_by(:pool) * whole
  if shortfall <= 0 { return 0 }
  shares = Int(divide_up(shortfall, whole - target))
  @issue(:pool, shares)
  shares
}

// Whether the pool would be short of `target` even if it got every share that the limit allows.
pub spec fn CapTable.is_out_of_reach(self, target: Percent) -> Bool {
  (@held_by(:pool) + max_shares - @issued) * whole < target * max_shares
}
