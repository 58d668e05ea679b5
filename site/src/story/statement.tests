import ../rules/rule_helpers { million }
import ./story_helpers { line }

test "shares and options" {
  expect line("Maya Chen has 4,000,000 shares") == :shares(:person("Maya Chen"), :has, 4_000_000)
  expect line("The option pool HOLDS 1M shares.") == :shares(:pool, :has, 1_000_000)
  expect line("Tim Pool has 1 share") == :shares(:person("Tim Pool"), :has, 1)
  expect line("Tom GETS 5 shares") == :shares(:person("Tom"), :gets, 5)
  expect line("Priya gets 50k options") == :options("Priya", 50_000, none)
  expect line("Option pool to 12.5%") == :pool(12_50)
}

test "a grant may end with an exercise price" {
  expect line("Priya gets 600,000 options at $0.25") == :options("Priya", 600_000, 250_000)
  expect line("Sam at Harbor has 1 Option, AT 1.5k.")
    == :options("Sam at Harbor", 1, 1_500 * dollar)
  expect line("Priya gets 1 option at $1001b") fails Refusal.too_much_money
}

test "an early investment's terms may come in either order" {
  terms = each("at $5m cap or 20% discount", "with a 20% discount, and a 5m cap")
  expect line("Ana invests $1m {terms}")
    == :early("Ana", Terms { amount: million, cap: 5 * million, discount: 20_00 })
}

test "an investment is early only if it has terms or says so" {
  expect line("Ana invests $1m early") == :early("Ana", Terms { amount: million })
  expect line("Sam at Harbor invests $1m") == :invests("Sam at Harbor", million)
}

test "rounds" {
  expect line("Series A at $8m pre-money") == :round("Series A", :pre_money(8 * million))
  expect line("Seed at a $9m post-money valuation") == :round("Seed", :post_money(9 * million))
}

test "a line that's unfinished or doubtful is a mistake" {
  text = each(
    ".",
    "Maya",
    "has 5 shares",
    "Maya has 1.5 shares",
    "Maya has 0 shares",
    "Maya has 5",
    "Ana invests",
    "Ana invests $0",
    "Ana invests £1m",
    "Ana invests $1m at",
    "Ana invests $1m at $5m cap or $6m cap",
    "Ana invests $1m at 20 discount",
    "Ana invests $2 million",
    "Pool invests $1m",
    "Pool to 10",
    "Pool to 10.125%",
    "Seed at $8m",
  )
  expect line(text) fails Mistake(_)
}

test "a number with its point and comma the other way round isn't guessed at" {
  text = each("Fund invests €500.000", "Fund invests €0,500m", "Maya has 500.000 shares")
  expect line(text, currency: :euros) fails Mistake(_)
}

type Figure = Int where 1 <= it <= 999_999

test "a figure that's written the continental way is read as it was meant, or not at all" (
  meant: Figure,
) {
  (high, low) = (meant / 1_000, (meant % 1_000).zero_pad(3))
  written = if high == 0 { "0,{low}k" } else { "{high}.{low}" }
  sentence =
    each("Maya has N shares", "Ana invests $N", "Ana invests $.0001 at N cap", "Seed at $N pre")
  right = line(sentence.replace("N", "{meant}"))
  expect (line(sentence.replace("N", written)) catch Mistake(_) { right }) == right
  expect line(sentence.replace("N", "{high}.{low}k")) == right
}

test "one line can promise away the whole company" {
  expect line("Pool to 100%") == :impossible_term(:whole_company(Promises { pool: 100_00 }))
  expect line("Ana invests $5m at $5m cap") fails Refusal.whole_company(Promises {
    early: 100_00,
    ..,
  })

  expect line("Ana invests $1 at 100% discount") fails Refusal.free_shares
}

test "figures past the limits are refused" {
  expect line("Maya has 1001b shares") fails Refusal.too_many_shares
  expect line("Ana invests $999999999999b") == :impossible_term(:too_much_money)
  expect line("Ana invests $999999999999b early") fails Refusal.too_much_money
}

test "a preference's words may come in either order" {
  expect line("0x preference") == :preference(Preference { multiple: 0 })
  expect line("10X Senior preference.")
    == :preference(Preference { multiple: 10_00, is_senior: true })
  expect line("1.25x participating preference")
    == :preference(Preference { multiple: 1_25, is_participating: true })
  expect line("2x {each("senior participating", "participating, senior")} preference")
    == :preference(Preference { multiple: 2_00, is_senior: true, is_participating: true })
}

test "a name that sounds like a preference is still a name" {
  name = each("10x Fund", "Senior", "Preference Capital", "2x preference")
  expect line("{name} invests $1m") == :invests(name, million)
  expect line("{name} at $1m pre") == :round(name, :pre_money(million))
}

test "a sale's price is counted in cents" {
  expect line("Sell for $40m") == :sale(40_000_000_00)
  expect line("SELL for 0.01.") == :sale(1)
  expect line("Sell for $1000b") == :sale(1_000_000_000_000_00)
  expect line("Sell for $1001b") fails Refusal.too_much_money
}

test "a name that begins with “sell” is still a name" {
  expect line("Sell for Good invests $1m") == :invests("Sell for Good", million)
  expect line("Sell down at $1m pre") == :round("Sell down", :pre_money(million))
}
