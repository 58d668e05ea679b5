// What a cap or a discount gives money that's still waiting when the company is sold.
import big { Integer }
import ./early { Terms }
import ./refusal { Refusal }
import ./units { Shares, max_shares, whole }

// Fractions with any of these divisors are whole numbers once they're multiplied by the result.
fn common_multiple(divisors: [Int]) -> Integer {
  var multiple = Integer.from_int(1)
  for divisor in divisors {
    if not divided(multiple, divisor).remainder.is_zero() { multiple = multiple.mul_int(divisor) }
  }

  multiple
}

fn divided(amount: Integer, divisor: Int) -> big.Division {
  require divisor > 0

  amount.div_rem_floor(Integer.from_int(divisor)) else panic("the divisor isn't 0")
}

// If each millionth is split into this many parts, every discount's extra is a whole number of
// them.
pub fn parts_for_discounts(waiting: [Terms]) -> Integer {
  common_multiple(waiting.map(terms => whole - terms.discount))
}

// What money ÷ (1 − discount) adds to the money, if each millionth is split into `parts`.
pub fn discount_extra(terms: Terms, parts: Integer) -> Integer {
  divided(parts, whole - terms.discount).quotient.mul_int(terms.amount).mul_int(terms.discount)
}

// The shares that each cap gives, beside the `held` ones. The sum is circular, since they count
// toward the total that they're a part of. But the held shares are all that the caps leave over.
pub fn cap_shares(waiting: [Terms], held: Shares) -> List<Shares> {
  everything = common_multiple(waiting.map(terms => terms.cap else 1))
  promised = waiting.map(terms => promised_part(terms, everything))
  var left = everything
  for part in promised { left = left.sub(part) }
  if left.sign() <= 0 { fail Refusal.too_many_shares }

  var room = max_shares - held, shares = List<Shares>()
  for part in promised {
    division = part.mul_int(held).div_rem_floor(left) else panic("the caps leave something")
    count = division.quotient.to_int() else fail Refusal.too_many_shares
    if count > room { fail Refusal.too_many_shares }
    room -= count
    shares.push(count)
  }

  shares
}

// Money ÷ cap of `everything`.
fn promised_part(terms: Terms, everything: Integer) -> Integer {
  cap = terms.cap else return Integer.from_int(0)
  divided(everything, cap).quotient.mul_int(terms.amount)
}
