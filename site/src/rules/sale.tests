import ../story/examples { Example }
import ../story/story_helpers { complaints, maya_and_north, three_grants, titles }
import ../story/story { tell }

// What each sale in a story pays, in cents, to those who get anything.
fn paid(text: Str) -> List<Text> {
  tell(text).scenes.filter_map(scene => scene.outcome.proceeds).map(proceeds => {
    paying = proceeds.payouts.filter(it => it.cents != 0)
    paying.map(it => "{it.holder} {figure(it.cents)}").join(", ")
  })
}

fn figure(cents: Int) -> Text {
  if cents % 100 == 0 { "{cents / 100}" } else { "{cents / 100}.{(cents % 100).zero_pad(2)}" }
}

fn sold(text: Str, prices: [Str]) -> Text {
  "{text}\n{prices.map(price => "Sell for {price}").join("\n")}"
}

test "an investor takes the better of its preference and its shares" {
  expect paid(sold(maya_and_north, ["$1.5m", "$6m", "$10m", "$50m"])) == [
    "North 1500000",
    "Maya 4000000, North 2000000",
    "Maya 8000000, North 2000000",
    "Maya 40000000, North 10000000",
  ]
}

test "each line chooses by itself, granted options count, and the pool doesn't" {
  text = """
    Maya has 7m shares
    Option pool has 1m shares
    Seed at $8m pre-money
      North invests $2m
    Priya gets 500k options
    Series A at $40m pre-money
      Harbor invests $8m
      North invests $2m
    """
  expect paid(sold(text, ["$6m", "$29m"])) == [
    "North 2000000, Harbor 4000000",
    "Maya 14000000, North 6000000, Priya 1000000, Harbor 8000000",
  ]

  proceeds = tell(sold(text, ["$29m"])).scenes[4].outcome.proceeds else panic("it's the sale")
  expect proceeds.preferences_in_cents() == 12_000_000_00 and proceeds.per_share() == 2_000_000
  expect proceeds.decisions().map(it => "{it.investor} {it.takes.name}")
    == ["North shares", "Harbor preference", "North preference"]
  expect proceeds.decisions()[0].by_shares == 4_000_000_00
}

test "a senior round is paid first, along with money that waits after it" {
  text = "{maya_and_north}\nSeries A at $40m pre-money\n  Harbor invests $10m\n"
    + "  2x senior participating preference"
  expect paid(sold(text, ["$11m", "$21m", "$45m"])) == [
    "Harbor 11000000",
    "North 1000000, Harbor 20000000",
    "Maya 16000000, North 4000000, Harbor 25000000",
  ]
  expect paid(sold(text.replace(" senior", ""), ["$11m"])) == ["North 1000000, Harbor 10000000"]
  expect paid(sold("{text}\nKim invests $5m early", ["$10m"])) == ["Harbor 8000000, Kim 2000000"]
}

test "waiting money gets its discount's extra or its cap's shares, and still converts later" {
  text = sold(
    "Maya has 9m shares\nOption pool has 1m shares\n"
      + "Ana invests $500k at $5m cap or 20% discount\nRaj invests $200k at 20% discount",
    ["$350k", "$770k", "$3m", "$20.25m"],
  )
  expect paid(text) == [
    "Ana 250000, Raj 100000",
    "Ana 550000, Raj 220000",
    "Maya 2125000, Ana 625000, Raj 250000",
    "Maya 18000000, Ana 2000000, Raj 250000",
  ]

  company = tell("{text}\nSeed at $10m pre-money\n  North invests $2m").scenes[7].outcome.company
  expect company.price == 875_000
  expect company.table.held_by(:person("Ana")) == 1_142_857
  expect company.table.held_by(:person("Raj")) == 285_714
}

test "a round's multiple covers the money that converts in it" {
  text = "Maya has 9m shares\nAna invests $500k at $5m cap\n"
    + "Seed at $10m pre-money\n  North invests $2.5m\n  2x preference"
  expect paid(sold(text, ["$10.5m", "$20m"]))
    == ["Maya 4500000, Ana 1000000, North 5000000", "Maya 13500000, Ana 1500000, North 5000000"]
  expect paid(sold(text.replace("2x", "0x"), ["$10.5m"]))
    == ["Maya 7560000, Ana 840000, North 2100000"]
}

test "spare cents go to the largest fractions, and then to whoever came first" {
  expect paid("""
    Tom has 1 share
    Maya has 1 share
    Ana has 1 share
    Sell for £100
    Ana gets 3 shares
    Sell for £100
    """)
    == ["Tom 33.34, Maya 33.33, Ana 33.33", "Tom 16.67, Maya 16.67, Ana 66.66"]
}

test "an early investor entered the story when she invested, and not when she got shares" {
  expect paid("""
    Maya has 2 shares
    Ana invests $1 early
    Tom has 1 share
    Seed at $4 pre
      Fund invests $2
      0x preference
    Sell for $0.03
    """)
    == ["Maya 0.01, Ana 0.01, Fund 0.01"]
}

test "faulty sales and preferences are each listed, and the rest goes on" {
  text = """
    Sell for $1m
    Maya has 8m shares
    2x preference
    Seed at $8m pre-money
      North invests $2m
      11x preference
      1.5x preference
      3x preference
    Sell for $0
    Sell for $1.2345
    Sell for $6m
    """
  expect complaints(tell(text)) == [
    "1: Nobody has shares yet. Begin with a line such as “Maya has 4m shares”.",
    "3: A preference belongs to a round. Put it just under one, with an indent.",
    "6: Write a multiple from 0x to 10x, with up to two decimals.",
    "8: This round already has a preference.",
    "9: Write an amount such as $5,000, $250k or $1.5m.",
    "10: A sale’s price is in whole cents.",
  ]
  expect tell(text).scenes[1].outcome.company.price == 1_000_000
  expect tell(text).scenes[1].event is :round(round) and round.terms().multiple == 1_50
  expect paid(text) == ["Maya 3000000, North 3000000"]
}

test "the opening story pays Maya nothing at $30m, and $4.08m at $40m" {
  sales = paid(sold(Example.lumen.text, ["$30m", "$40m"]))
  expect sales[0].contains("Summit") and not sales[0].contains("Maya")
  expect sales[1]
    == "Maya 4082035.27, Tom 2857424.69, Ana 841834.87, Raj 228860.94, Northwind 4100000, "
      + "Priya 489844.23, Harbor 6400000, Summit 21000000"
}

test "a sale is refused if only the pool holds anything, even with money waiting" {
  expect complaints(tell("Pool has 5 shares\n{each("", "Ana invests $1 at $2 cap")}\nSell for $9"))
    == ["3: Only the pool holds anything, and it gets nothing from a sale."]
}

test "a sale's shares may reach a trillion, without the pool's" {
  text = "Maya has 500b shares\nPool has 400b shares\nAna invests $1m at $2m cap"
  expect paid(sold(text, ["$1000b"])) == ["Maya 500000000000, Ana 500000000000"]
  expect complaints(tell(sold("{text}\nTom has 1 share", ["$1"])))
    == ["5: A company can have up to a trillion shares."]
}

test "a sale ends the founding, unless its line is impossible by itself" {
  moments = ["$5", "$2000b", "$0.001"].map(price => {
    titles(tell("Maya has 600 shares\nSell for {price}\nTom has 400 shares")).join(", ")
  })

  expect moments == ["Founding, Sale for $5, Shares for Tom", "Founding", "Founding"]
}

fn per_share(text: Str) -> List<i128> {
  tell(text).scenes.filter_map(scene => scene.outcome.proceeds?.per_share())
}

const priced = "Maya has 8m shares\nOption pool has 2m shares\nPriya gets 2m options at $0.50"

test "a grant's cost is shared out, and then taken from what it gets" {
  text = sold(priced, ["$9m"])
  expect paid(text) == ["Maya 8000000, Priya 1000000"] and per_share(text) == [1_000_000]
  expect paid(text.replace(" at $0.50", "")) == ["Maya 7200000, Priya 1800000"]
}

test "each grant keeps its own price, and one without a price is free" {
  text = sold(three_grants, ["$19.4m"])
  expect paid(text) == ["Maya 16000000, Priya 2400000, Lee 1000000"]
  expect per_share(text) == [2_000_000]
}

const seed_and_grant = """
  Maya has 7m shares
  Option pool has 1m shares
  Seed at $8m pre-money
    North invests $2m
  Priya gets 1m options at $0.25
  """

test "investors choose with the costs counted" {
  expect paid(sold(seed_and_grant, ["$5.75m", "$9.9m"]))
    == ["Maya 3500000, North 2000000, Priya 250000", "Maya 7105000, North 2030000, Priya 765000"]
  expect paid(sold(seed_and_grant.replace(" at $0.25", ""), ["$9.9m"]))
    == ["Maya 6912500, North 2000000, Priya 987500"]
}

test "a cap's shares count priced options, even if they aren't exercised" {
  text = "Maya has 8m shares\nOption pool has 1m shares\nPriya gets 1m options at $0.50\n"
    + "Ana invests $500k at $5m cap"
  expect paid(sold(text, ["$19.5m"])) == ["Maya 16000000, Priya 1500000, Ana 2000000"]
  expect paid(sold(text.replace("$0.50", "$5"), ["$18m"])) == ["Maya 16000000, Ana 2000000"]
}

test "a cost may have a fraction of a cent, and totals are rounded after it" {
  text = "Maya has 2 shares\nOption pool has 1 share\nPriya gets 1 option at £0.0125\nSell for £100"
  expect paid(text) == ["Maya 66.68, Priya 33.32"] and per_share(text) == [33_337_500]
}

test "faulty exercise prices are each listed, and the rest goes on" {
  text = """
    Maya has 9m shares
    Option pool has 2m shares
    Priya gets 1m options at $0.50
    Tom gets 1m shares at $0.10
    Option pool gets 100k options at $1
    Lee gets 100k options at £0.25
    Lee gets 100k options at cost
    Lee gets 2m options at $0.25
    """
  expect complaints(tell(text)) == [
    "4: Only options have an exercise price, so end this line at “shares”.",
    "5: The pool has no exercise price. Put one on each grant to a person.",
    "6: This story is in dollars, so write every amount with $.",
    "7: Write an exercise price as in “options at $0.25”, or leave it off if they’re free.",
    "8: The pool has 1,000,000 left. Top it up first.",
  ]
  expect paid(sold(text, ["$9.5m"])) == ["Maya 9000000, Priya 500000"]
}

test "Priya's price outlasts the opening story's later rounds, and changes none of its tables" {
  text = Example.lumen.text.replace("600,000 options", "600,000 options at $0.25")
  expect tell(text).scenes.map(it => it.table())
    == tell(Example.lumen.text).scenes.map(it => it.table())
  expect paid(sold(text, ["$40m"])) == [
    "Maya 4154071.19, Tom 2907849.83, Ana 856690.78, Raj 232899.66, Northwind 4100000, "
      + "Priya 348488.54, Harbor 6400000, Summit 21000000",
  ]
}

test "a grant isn't exercised unless a share gets more than its price" {
  text = sold(priced, ["$2m", "$4m", "$4.01m"])
  expect paid(text) == ["Maya 2000000", "Maya 4000000", "Maya 4008000, Priya 2000"]
  expect per_share(text) == [250_000, 500_000, 501_000]
}

test "a holder's other grants don't pay for one that would lose" {
  expect paid(sold(three_grants, ["$7.5m"])) == ["Maya 6400000, Priya 700000, Lee 400000"]
}

test "costs pay nothing to shares or to preferences until the price has met the preferences" {
  expect paid(sold(seed_and_grant, ["$1.9m", "$2m", "$2.7m"]))
    == ["North 1900000", "North 2000000", "Maya 700000, North 2000000"]
}

test "what an investment's shares would get counts the grants that would then be exercised" {
  // With North's preference given up, a share would get $0.275 of $2.5m, or under $0.25 of $1.8m.
  sales =
    tell(sold(seed_and_grant, ["$2.5m", "$1.8m"])).scenes.filter_map(it => it.outcome.proceeds)
  expect sales.map(it => it.decisions()[0].by_shares) == [550_000_00, 400_000_00]
}

test "the largest cost is paid back to the only holder, or not paid at all" {
  text = "Pool has 999b shares\nPriya gets 999b options at $1000b"
  expect paid(sold(text, ["$0.01", "$1000b"])) == ["Priya 0.01", "Priya 1000000000000"]
  expect paid(sold("{text}\nMaya has 1 share", ["$1000b"])) == ["Maya 1000000000000"]
}
