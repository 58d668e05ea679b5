fn lot(shares: Shares, preference: Int, rank: Size = 0, extra: Int = 0) -> Lot {
  (ranked, more) = (Integer.from_int(preference), Integer.from_int(extra))
  Lot { holder: "Fund", shares, rank, ranked, extra: more, takes: :shares }
}

const founder = Lot { holder: "Maya", shares: 8, takes: :both }

fn poured(price: Int, lots: List<Lot>) -> List<Text> {
  waterfall = pour(Integer.from_int(price), lots)
  waterfall.lots.map(it => {
    part = waterfall.level.pays(it).div_rem_floor(waterfall.level.weight) else panic("no weight")
    "{it.takes.name} {part.quotient}{if part.remainder.is_zero() { "" } else { "+" }}"
  })
}

test "a lot takes its shares only if they get more than its preference" {
  lots: List<Lot> = [founder, lot(2, 20)]
  expect poured(15, lots) == ["both 0", "preference 15"]
  expect poured(100, lots) == ["both 80", "preference 20"]
  expect poured(101, lots) == ["both 80+", "shares 20+"]
}

test "one lot's preference can turn another to its own, whichever comes first" {
  (cheap, dear) = (lot(1, 10), lot(1, 50))
  expect poured(131, [founder, cheap, dear]) == ["both 71", "preference 10", "preference 50"]
  expect poured(131, [founder, dear, cheap]) == ["both 71", "preference 50", "preference 10"]
}

test "the ranks are paid from the top, each in proportion, and the extras last" {
  lots: List<Lot> = [founder, lot(1, 10), lot(1, 30, rank: 2), lot(0, 10, rank: 2, extra: 5)]
  expect poured(20, lots) == ["both 0", "preference 0", "preference 15", "preference 5"]
  expect poured(44, lots) == ["both 0", "preference 4", "preference 30", "preference 10"]
  expect poured(53, lots) == ["both 0", "preference 10", "preference 30", "preference 13"]
  expect poured(56, lots) == ["both 1", "preference 10", "preference 30", "preference 15"]
}

test "a participating lot takes both" {
  expect poured(70, [founder, Lot { ..lot(2, 20), takes: :both }]) == ["both 40", "both 30"]
}

test "if only investors hold shares, one of them takes the rest" {
  expect poured(30, [lot(1, 10), lot(1, 20)]) == ["preference 10", "preference 20"]
  expect poured(31, [lot(1, 10), lot(1, 20)]) == ["shares 11", "preference 20"]
}

fn grant(options: Shares, cost: Int) -> Lot {
  Lot { holder: "Priya", shares: options, cost: Integer.from_int(cost), takes: :shares }
}

test "a grant's cost goes to the shares, unless its options would get no more than that" {
  lots: List<Lot> = [founder, grant(2, 10)]
  expect poured(90, lots) == ["both 80", "shares 10"]
  expect poured(41, lots) == ["both 40+", "shares 0+"]
  expect poured(40, lots) == ["both 40", "preference 0"]
  expect poured(8, lots) == ["both 8", "preference 0"]
}

test "a grant's cost never pays a preference, or lifts the shares past one" {
  lots: List<Lot> = [founder, lot(2, 20), grant(1, 1_000)]
  expect poured(15, lots) == ["both 0", "preference 15", "preference 0"]
  expect poured(20, lots) == ["both 0", "preference 20", "preference 0"]
}

test "a dear grant that isn't exercised can take a cheaper one with it" {
  expect poured(32, [founder, grant(1, 5), grant(1, 50)])
    == ["both 32", "preference 0", "preference 0"]
}

test "a grant that's the only lot gets the whole price, whatever it costs" {
  expect poured(1, [grant(3, 1_000)]) == ["shares 1"]
}
