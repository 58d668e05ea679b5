// What a cap or a discount gives money that's still waiting when the company is sold.
import big { Integer }
import ./early { Terms }
import ./refusal { Refusal }
import ./units { Shares, max_shares, whole }

// Fractions with any of these divisors are whole numbers once they're multiplied by the result.
fn common_multiple(divisors: [Int]) -> Integer {
  proved require every divisor in divisors { divisor > 0 }
  claim result.value() > 0 and every divisor in divisors { result.value() % divisor == 0 }

  var multiple = Integer.from_int(1)
  for done, divisor in divisors {
    invariant multiple.value() > 0 and every it in divisors[..done] { multiple.value() % it == 0 }

    prove every it in divisors[..done] { (multiple.value() * divisor) % it == 0 }

    if not divided(multiple, divisor).remainder.is_zero() { multiple = multiple.mul_int(divisor) }
  }

  multiple
}

fn divided(amount: Integer, divisor: Int) -> big.Division {
  require divisor > 0
  claim if amount.value() >= 0 {
    result.quotient.value() == amount.value() / divisor
      and result.remainder.value() == amount.value() % divisor
  }

  amount.div_rem_floor(Integer.from_int(divisor)) else panic("the divisor isn't 0")
}

// If each millionth is split into this many parts, every discount's extra is a whole number of
// them.
pub fn parts_for_discounts(waiting: [Terms]) -> Integer {
  claim result.value() > 0
    and every terms in waiting { result.value() % (whole - terms.discount) == 0 }

  common_multiple(waiting.map(terms => whole - terms.discount))
}

// What money ÷ (1 − discount) adds to the money, if each millionth is split into `parts`.
pub fn discount_extra(terms: Terms, parts: Integer) -> Integer {
  proved require parts.value() > 0 and parts.value() % (whole - terms.discount) == 0
  spec money = terms.amount * parts.value()
  claim result.value() >= 0 and (money + result.value()) * (whole - terms.discount) == money * whole

  divided(parts, whole - terms.discount).quotient.mul_int(terms.amount).mul_int(terms.discount)
}

// The shares that each cap gives, beside the `held` ones. The sum is circular, since they count
// toward the total that they're a part of. But the held shares are all that the caps leave over.
pub fn cap_shares(waiting: [Terms], held: Shares) -> List<Shares> {
  claim if succeeds { are_cap_shares(result, waiting, held) }
  claim if fails refusal {
    refusal == :too_many_shares and caps_pass_the_limit(waiting, held)
  }

  everything = common_multiple(waiting.map(terms => terms.cap else 1))
  promised = waiting.map(terms => promised_part(terms, everything))
  var given = Integer.from_int(0)
  for done, part in promised {
    invariant given.value() == waiting[..done].sum(it => exact_part(it, everything.value()))

    given = given.add(part)
  }

  left = everything.sub(given)
  prove divides_by_every_cap(everything, waiting)
  prove left.value() == left_by_caps(waiting, everything.value())
  if left.sign() <= 0 { fail Refusal.too_many_shares }

  var room = max_shares - held, shares = List<Shares>()
  for done, part in promised {
    invariant shares.size == done and every i, it in shares {
      it == exact_shares(waiting[i], held, everything.value(), left.value())
    }

    invariant room >= 0
      and room
        == max_shares
          - held
          - waiting[..done].sum(it => exact_shares(it, held, everything.value(), left.value()))

    division = part.mul_int(held).div_rem_floor(left) else panic("the caps leave something")
    prove division.quotient.value()
      == exact_shares(waiting[done], held, everything.value(), left.value())
    prove waiting.sum(it => exact_shares(it, held, everything.value(), left.value()))
      >= max_shares - held - room + division.quotient.value()
    count = division.quotient.to_int() else fail Refusal.too_many_shares
    if count > room { fail Refusal.too_many_shares }
    room -= count
    shares.push(count)
  }

  shares
}

// Money ÷ cap of `everything`.
fn promised_part(terms: Terms, everything: Integer) -> Integer {
  claim if everything.value() >= 0 { result.value() == exact_part(terms, everything.value()) }

  cap = terms.cap else return Integer.from_int(0)
  divided(everything, cap).quotient.mul_int(terms.amount)
}

// The company is split into `everything` equal parts, so many that each cap promises a whole
// number.
spec fn divides_by_every_cap(everything: Integer, waiting: [Terms]) -> Bool {
  everything.value() > 0 and every terms in waiting {
    if terms.cap is some(cap) { everything.value() % cap == 0 }
  }
}

spec fn exact_part(terms: Terms, everything: Int) -> Int {
  if terms.cap is some(cap) { terms.amount * (everything / cap) } else { 0 }
}

spec fn left_by_caps(waiting: [Terms], everything: Int) -> Int {
  everything - waiting.sum(terms => exact_part(terms, everything))
}

// The `held` shares are the parts that are `left`, and a cap's parts are worth as many shares each.
spec fn exact_shares(terms: Terms, held: Int, everything: Int, left: Int) -> Int {
  claim result >= 0

  if left > 0 and held >= 0 and everything >= 0 {
    exact_part(terms, everything) * held / left
  } else {
    0
  }
}

pub spec fn are_cap_shares(shares: [Shares], waiting: [Terms], held: Int) -> Bool {
  shares.size == waiting.size and any everything: Integer {
    left = left_by_caps(waiting, everything.value())
    divides_by_every_cap(everything, waiting)
      and left > 0
      and held + waiting.sum(it => exact_shares(it, held, everything.value(), left)) <= max_shares
      and every i, it in shares {
        it == exact_shares(waiting[i], held, everything.value(), left)
      }
  }
}

pub spec fn caps_pass_the_limit(waiting: [Terms], held: Int) -> Bool {
  any everything: Integer {
    left = left_by_caps(waiting, everything.value())
    divides_by_every_cap(everything, waiting)
      and (left <= 0
        or held + waiting.sum(it => exact_shares(it, held, everything.value(), left)) > max_shares)
  }
}
