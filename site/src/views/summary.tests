import test_tabs { BrowserTab, css, open_tab }
import ../helpers { holdings, open_with, write }
import ../story/story_helpers { maya_and_north }

with test_tabs

test "each kind of event says what it did" {
  tab = open_with([
    "Maya has 900 shares",
    "Pool to 10%",
    "Pool to 5%",
    "Priya gets 40 options",
    "Kim gets 1 share",
  ])
  for (title, summary) in [
    ("Founding", "The company starts with 900 shares."),
    ("Pool to 10%", "The pool gains 100 shares. Outside a round, that dilutes everyone."),
    ("Pool to 5%", "The pool is large enough already, so nothing changes."),
    ("Options for Priya", "These options come out of the pool, so nobody is diluted."),
    ("Shares for Kim", "The company issues 1 share, which dilutes everyone else."),
  ] {
    tab.click("Show {title}")
    expect tab.texts(css(".scene header p")) == [summary]
  }
}

test "a grant shows its exercise price and its cost in full, unless it's free" {
  tab = open_with([""])
  for (grant, price, cost) in [
    ("2m options at $0.50", "$0.50", "$1,000,000"),
    ("1 option at £0.0125", "£0.0125", "£0.0125"),
    ("1,001 options at €12.000001", "€12.000001", "€12,012.001001"),
    ("900b options at $1000b", "$1,000,000,000,000.00", "$900,000,000,000,000,000,000,000"),
  ] {
    write(tab, ["Maya has 8m shares", "Option pool has 900b shares", "Priya gets {grant}"])
    expect tab.texts(css(".headline div")) == ["Exercise price {price}", "Cost to exercise {cost}"]
  }

  write(tab, ["Maya has 8m shares", "Option pool has 2m shares", "Priya gets 2m options"])
  expect tab.count(css(".headline")) == 0
}

test "money that hasn't converted is named under the table until it does" {
  tab = open_tab("/")
  tab.click("Show Ana invests")
  expect tab.has_text(css(".scene header"), "The cap promises at least 10% of the company")
  tab.click("Show Raj invests")
  expect tab.texts(css(".waiting"))
    == ["Not counted until the next round: $500k from Ana, $200k from Raj."]
  tab.click("Show Seed")
  expect tab.count(css(".waiting")) == 0
}

fn leftovers(tab: BrowserTab) -> List<Text> { tab.texts(css(".leftovers li")) }

const small_seed = """
  Ana invests £25k at £2m cap
  Seed at £1m pre-money
    Raj invests £150k
    Kim invests £15k
    Pool to 10%
  """

test "a round says what whole shares leave over, until there are enough shares" {
  tab = open_with(["Maya has 60 shares", "Tom has 40 shares", small_seed])
  expect tab.texts(css(".headline dd")) == ["£8,585.00", "£1m", "£165k", "£1.17m"]
  expect tab.texts(css(".ownership tbody tr:has(.swatch) td:nth-child(2)"))
    == ["60", "40", "17", "14", "2", "1"]
  expect leftovers(tab) == [
    "Ana: £7,830 left over from £25,000",
    "Raj: £4,055 left over from £150,000",
    "Kim: £6,415 left over from £15,000",
  ]
  expect tab.has_text(css(".leftovers"), "Try starting with more shares")

  tab.click("Show Ana invests")
  expect tab.count(css(".leftovers")) == 0

  write(tab, ["Maya has 6m shares", "Tom has 4m shares", small_seed])
  expect holdings(tab).size == 6 and tab.count(css(".leftovers")) == 0
}

test "a leftover of exactly 1% is shown, and a smaller one isn't" {
  tab = open_with([
    "Maya has 100 shares",
    "Seed at £990k pre-money",
    "  Ana invests £10,000",
    "  Raj invests £9,999",
    "  Kim invests £99k",
  ])
  expect tab.texts(css(".headline dd"))[0] == "£9,900.00"
  expect leftovers(tab) == ["Ana: £100 left over from £10,000"]
}

fn dollars(cents: Int) -> Text {
  fraction = if cents % 100 == 0 { "" } else { ".{(cents % 100).zero_pad(2)}" }
  "${(cents / 100).with_commas()}{fraction}"
}

// Amounts in cents that leave nothing, a cent, half a share and nearly a share, either side of 1%.
fn payments(price: Int) -> List<Int> {
  [1, 49, 50, 98, 99].flat_map(
    shares => [0, 1, price / 2, price - 1].map(it => shares * price + it)
  )
}

test "each line's leftover is shown exactly if it's 1% or more, at the price that it paid" {
  half_price = each(1, 50, 9_999)
  (early, new) = (payments(half_price), payments(2 * half_price))
  tab = open_with([
    "Maya has 100 shares",
    early.map(cents => "Ana invests {dollars(cents)} at 50% discount").join("\n"),
    "Seed at {dollars(2 * (100 * half_price + early.sum()))} pre",
    new.map(cents => "  Ana invests {dollars(cents)}").join("\n"),
  ])

  var expected = List<Text>()
  for (money, paid) in early.map(it => (it, half_price)) + new.map(it => (it, 2 * half_price)) {
    left = money - (money / paid) * paid
    if left * 100 >= money {
      expected.push("Ana: {dollars(left)} left over from {dollars(money)}")
    }
  }

  expect leftovers(tab) == expected
}

test "a round shows its terms unless they're the default" {
  tab = open_with([""])
  for (line, shown) in [
    ("1.50x preference", "Preference 1.5x"),
    ("1x participating senior preference", "Preference 1x senior participating"),
    ("1x preference", "Post-money $10m"),
  ] {
    write(tab, [maya_and_north, "  {line}"])
    expect tab.texts(css(".headline div")).last() == shown
  }
}
