// Turns exact payouts into whole cents, without losing or making one.
import big { Integer }

// One payout's whole cents, and the fraction of a cent that they leave out.
data Dropped { position: Int, cents: Int, fraction: Integer }

fn Dropped.comes_before(self, other: Dropped) -> Bool {
  order = @fraction.compare(other.fraction)
  order > 0 or (order == 0 and @position < other.position)
}

// The `exact` amounts add up to `total` cents, in a unit of which `cent` make one. The spare cents
// go to the largest fractions, and on a tie to the first in the list.
pub fn round_to_cents(exact: [Integer], cent: Integer, total: Int) -> List<Int> {
  dropped = List.filled_by(exact.size, position => drop_fraction(position, exact[position], cent))
  spare = total - dropped.sum(it => it.cents)
  var queue = copy dropped
  queue.sort_with((a, b) => a.comes_before(b))

  // Each fraction is under a cent, so somebody goes without.
  first_without = queue[spare]
  dropped.map(it => if it.comes_before(first_without) { it.cents + 1 } else { it.cents })
}

fn drop_fraction(position: Int, exact: Integer, cent: Integer) -> Dropped {
  division = exact.div_rem_floor(cent) else panic("a cent is more than nothing")
  cents = division.quotient.to_int() else panic("a payout is no more than the price")
  Dropped { position, cents, fraction: division.remainder }
}
