fn lot(shares: Shares, preference: Int, rank: Size = 0, extra: Int = 0) -> Lot {
  (ranked, more) = (Integer.from_int(preference), Integer.from_int(extra))
  Lot { holder: "Fund", shares, rank, ranked, extra: more, stance: :opted_in }
}

const founder = Lot { holder: "Maya", shares: 8, stance: :always_in }

fn poured(price: Int, lots: List<Lot>) -> List<Text> {
  waterfall = pour(Integer.from_int(price), lots)
  waterfall.lots.map(it => {
    part = waterfall.level.pays(it).div_rem_floor(waterfall.level.weight) else panic("no weight")
    "{it.stance.name} {part.quotient}{if part.remainder.is_zero() { "" } else { "+" }}"
  })
}

test "a lot takes its shares only if they get more than its preference" {
  lots: List<Lot> = [founder, lot(2, 20)]
  expect poured(15, lots) == ["always_in 0", "opted_out 15"]
  expect poured(100, lots) == ["always_in 80", "opted_out 20"]
  expect poured(101, lots) == ["always_in 80+", "opted_in 20+"]
}

test "one lot's preference can turn another to its own, whichever comes first" {
  (cheap, dear) = (lot(1, 10), lot(1, 50))
  expect poured(131, [founder, cheap, dear]) == ["always_in 71", "opted_out 10", "opted_out 50"]
  expect poured(131, [founder, dear, cheap]) == ["always_in 71", "opted_out 50", "opted_out 10"]
}

test "the ranks are paid from the top, each in proportion, and the extras last" {
  lots: List<Lot> = [founder, lot(1, 10), lot(1, 30, rank: 2), lot(0, 10, rank: 2, extra: 5)]
  expect poured(20, lots) == ["always_in 0", "opted_out 0", "opted_out 15", "opted_out 5"]
  expect poured(44, lots) == ["always_in 0", "opted_out 4", "opted_out 30", "opted_out 10"]
  expect poured(53, lots) == ["always_in 0", "opted_out 10", "opted_out 30", "opted_out 13"]
  expect poured(56, lots) == ["always_in 1", "opted_out 10", "opted_out 30", "opted_out 15"]
}

test "a participating lot takes both" {
  expect poured(70, [founder, Lot { ..lot(2, 20), stance: :always_in }])
    == ["always_in 40", "always_in 30"]
}

test "if only investors hold shares, one of them takes the rest" {
  expect poured(30, [lot(1, 10), lot(1, 20)]) == ["opted_out 10", "opted_out 20"]
  expect poured(31, [lot(1, 10), lot(1, 20)]) == ["opted_in 11", "opted_out 20"]
}

fn grant(options: Shares, cost: Int) -> Lot {
  Lot { holder: "Priya", shares: options, cost: Integer.from_int(cost), stance: :opted_in }
}

test "a grant's cost goes to the shares, unless its options would get no more than that" {
  lots: List<Lot> = [founder, grant(2, 10)]
  expect poured(90, lots) == ["always_in 80", "opted_in 10"]
  expect poured(41, lots) == ["always_in 40+", "opted_in 0+"]
  expect poured(40, lots) == ["always_in 40", "opted_out 0"]
  expect poured(8, lots) == ["always_in 8", "opted_out 0"]
}

test "a grant's cost never pays a preference, or lifts the shares past one" {
  lots: List<Lot> = [founder, lot(2, 20), grant(1, 1_000)]
  expect poured(15, lots) == ["always_in 0", "opted_out 15", "opted_out 0"]
  expect poured(20, lots) == ["always_in 0", "opted_out 20", "opted_out 0"]
}

test "a dear grant that isn't exercised can take a cheaper one with it" {
  expect poured(32, [founder, grant(1, 5), grant(1, 50)])
    == ["always_in 32", "opted_out 0", "opted_out 0"]
}

test "a grant that's the only lot gets the whole price, whatever it costs" {
  expect poured(1, [grant(3, 1_000)]) == ["opted_in 1"]
}
