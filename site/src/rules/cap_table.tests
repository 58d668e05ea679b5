const maya = Holder.person("Maya")

fn founded(shares: Shares, pool: Shares) -> CapTable {
  var table = CapTable()
  table.issue(maya, shares)
  table.issue(:pool, pool)
  table
}

test "a second issue adds to a holding" {
  var table = founded(600, 100)
  table.issue(maya, 300)
  expect (table.held_by(maya), table.issued, table.stake(maya)) == (900, 1000, 90_00)
}

test "a top-up counts its own shares in the total" {
  var table = founded(9_000_000, 0)
  expect table.top_up(10_00) == 1_000_000
}

test "a top-up adds only what's missing, and never shrinks the pool" {
  var table = founded(800, 150)
  expect table.top_up(20_00) == 50
  expect table.top_up(5_00) == 0
  expect table.held_by(:pool) == 200
}

test "a grant can empty the pool, but not overdraw it" {
  var table = founded(900, 100)
  expect table.grant("Priya", 101) fails Refusal.pool_too_small(100)
  table.grant("Priya", 100)
  expect (table.held_by(:person("Priya")), table.held_by(:pool), table.issued) == (100, 0, 1000)
}

test "the total can't pass its limit" {
  var table = founded(max_shares, 0)
  expect table.issue(maya, 1) fails Refusal.too_many_shares
  expect table.top_up(99_99) fails Refusal.too_many_shares
}
