import ./units { dollar }
import ./rule_helpers { million }

const both = Terms { amount: million / 2, cap: 5 * million, discount: 20_00 }

fn outcome(terms: Terms, round_price: Money, base: Money) -> (Basis, Int, Int) {
  conversion = terms.convert(round_price, base)
  (conversion.basis, conversion.price, conversion.shares)
}

test "in a dear round the cap wins, and the discount isn't taken off it" {
  expect outcome(both, dollar, 10 * million) == (Basis.cap, 500_000, 1_000_000)
}

test "in a cheap round the discount wins, even though the round is above the cap" {
  expect outcome(both, dollar, 6 * million) == (Basis.discount, 800_000, 625_000)
}

test "at a tie the two give one price" {
  expect outcome(both, dollar, 6_250_000 * dollar) == (Basis.discount, 800_000, 625_000)
}

test "a cap above the round's valuation is ignored" {
  capped = Terms { amount: million, cap: 20 * million }
  expect outcome(capped, dollar, 10 * million) == (Basis.discount, dollar, 1_000_000)
}

test "part of a share is never issued" {
  expect Terms { amount: 100 * dollar }.convert(6 * dollar, million).shares == 16
}
