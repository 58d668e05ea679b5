// Turns exact payouts into whole cents, without losing or making one.
import big { Integer }

// One payout's whole cents, and the fraction of a cent that they leave out.
data Dropped { position: Int, cents: Int, fraction: Integer }

fn Dropped.comes_before(self, other: Dropped) -> Bool {
  order = @fraction.compare(other.fraction)
  order > 0 or (order == 0 and @position < other.position)
}

// The `exact` amounts add up to `total` cents, in a unit of which `cent` make one. The spare cents
// go to the largest fractions, and on a tie to the first in the list.
pub fn round_to_cents(exact: [Integer], cent: Integer, total: Int) -> List<Int> {
  proved require cent.value() > 0 and exact.sum(it => it.value()) == total * cent.value()
  claim are_rounded(result, exact, cent.value(), total)

  dropped = List.filled_by(exact.size, position => drop_fraction(position, exact[position], cent))
  spare = total - dropped.sum(it => it.cents)
  var queue = copy dropped
  queue.sort_with((a, b) => a.comes_before(b))

  // Each fraction is under a cent, so somebody goes without.
  first_without = queue[spare]
  proof the_spare_cents_go_to_those_before(dropped, queue, spare)
  dropped.map(it => if it.comes_before(first_without) { it.cents + 1 } else { it.cents })
}

fn drop_fraction(position: Int, exact: Integer, cent: Integer) -> Dropped {
  proved require cent.value() > 0
  claim result.position == position and result.cents == exact.value().floor_div(cent.value())
  claim result.fraction.value() == exact.value().floor_mod(cent.value())

  division = exact.div_rem_floor(cent) else panic("a cent is more than nothing")
  cents = division.quotient.to_int() else panic("a payout is no more than the price")
  Dropped { position, cents, fraction: division.remainder }
}

// Each amount is rounded down, and may then get one spare cent. Nobody gets one ahead of a larger
// fraction, or of the same fraction earlier in the list.
pub spec fn are_rounded(cents: [Int], exact: [Integer], cent: Int, total: Int) -> Bool {
  cent > 0 and cents.size == exact.size and cents.sum() == total and every i, it in exact {
    cents[i] == it.value().floor_div(cent)
      or cents[i] == it.value().floor_div(cent) + 1 and every j, other in exact {
        (own, others) = (it.value().floor_mod(cent), other.value().floor_mod(cent))
        cents[j] > other.value().floor_div(cent) or own > others or (own == others and i < j)
      }
  }
}

proof fn the_spare_cents_go_to_those_before(dropped: [Dropped], queue: [Dropped], spare: Int) {
  require is_permutation(queue, dropped), queue.sorted((a, b) => a.comes_before(b))
  require 0 <= spare < queue.size, every i, it in dropped { it.position == i }
  claim dropped.count(it => it.comes_before(queue[spare])) == spare
}
