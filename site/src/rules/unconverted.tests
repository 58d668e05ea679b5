import ./units { max_money }

fn capped(amount: Int, cap: Int) -> Terms { Terms { amount, cap } }

test "a cap's part counts every cap's shares, and is rounded down once" {
  expect cap_shares([], 9).is_empty()
  expect cap_shares([capped(1, 10), Terms { amount: 5, discount: 20_00 }], 900) == [100, 0]

  // Thirds and sevenths have no last decimal place, so any rounding would lose a share here.
  expect cap_shares([capped(1, 3), capped(2, 7)], 8_000) == [7_000, 6_000]
  expect cap_shares([capped(1, 3), capped(2, 7)], 7_999) == [6_999, 5_999]
}

test "the caps' shares may reach the limit, but not pass it" {
  halves = [capped(1, 4), capped(max_money / 4, max_money)]
  expect cap_shares(halves, max_shares / 2) == [max_shares / 4, max_shares / 4]
  expect cap_shares(halves, max_shares / 2 + 1) fails Refusal.too_many_shares
  expect cap_shares([capped(max_money - 1, max_money)], 1_000) fails Refusal.too_many_shares
  expect cap_shares([capped(1, 2), capped(1, 2)], 1) fails Refusal.too_many_shares
}

test "every discount's extra is exact" (waiting: List<Terms>) {
  parts = parts_for_discounts(waiting)
  for terms in waiting {
    money = parts.mul_int(terms.amount)
    raised = money.add(discount_extra(terms, parts))
    expect raised.mul_int(100_00 - terms.discount) == money.mul_int(100_00)
  }
}
