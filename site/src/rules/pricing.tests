import ./rule_helpers { million }

// $2m at $8m pre-money.
const plain = Deal {
  post_money: 10 * million,
  new_money: 2 * million,
  pool_target: 0,
  early: [],
  issued: 10_000_000,
  pool: 0,
}

test "a plain round's price is the pre-money over the shares" { expect plain.price() == 800_000 }

test "a new pool comes out of the pre-money" {
  // The pool is worth $1m, which leaves $7m for 10m shares.
  expect Deal { ..plain, pool_target: 10_00 }.price() == 700_000
}

test "options that are already in the pool count toward its target" {
  // $7m is left for the 9.5m shares outside the pool.
  expect Deal { ..plain, pool_target: 10_00, pool: 500_000 }.price() == 736_842
  expect Deal { ..plain, pool_target: 10_00, pool: 2_000_000 }.price() == 800_000
}

test "early investments come out of the pre-money too" {
  // The cap takes a tenth of the $7m, and the discount turns $400k into $500k. That leaves $5.8m.
  capped = Terms { amount: million / 2, cap: 5 * million, discount: 20_00 }
  discounted = Terms { amount: 400_000 * dollar, discount: 20_00 }
  expect Deal { ..plain, pool_target: 10_00, early: [capped, discounted] }.price() == 580_000
}

test "exactly the whole company is refused, and a little less isn't" {
  expect Deal { ..plain, pool_target: 80_00 }.price() fails Refusal.whole_company(Promises {
    new_money: 20_00,
    pool: 80_00,
    early: 0,
  })

  expect Deal { ..plain, pool_target: 79_99 }.price() == 100
}

test "a discount can tip a round over the whole company" {
  early = Terms { amount: 4 * million, discount: 60_00 }
  expect Deal { ..plain, early: [early] }.price() fails Refusal.whole_company(Promises {
    new_money: 20_00,
    pool: 0,
    early: 100_00,
  })
}

test "a price too small to quote is refused" {
  expect Deal { ..plain, issued: 100_000_000_000 }.price() fails Refusal.price_too_low
}
