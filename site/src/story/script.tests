import ../rules/early { Terms }
import ../rules/event { Valuation }
import ../rules/preference { Preference }
import ../rules/units { Money, Percent, Shares }
import ./story_helpers { advice, founding, left_out, seed, spans }

test "the starting shares are one event, and later shares are each their own" {
  later = "Kim gets 5 shares\nLee gets 5 shares"
  expect spans(founding + seed + later) == [(1, 2), (3, 4), (5, 5), (6, 6)]
}

test "a pool belongs to a round only if it's indented, even past blank lines and comments" {
  expect spans("{founding}{seed}\n# Hiring\n\tPool to 10% # agreed") == [(1, 2), (3, 7)]
  expect spans("{founding}{seed}Pool to 10%") == [(1, 2), (3, 4), (5, 5)]
}

test "the lines under a mistyped round don't join the round before" {
  text = "{founding}{seed}Series A at $30\n  Harbor invests $8m\n  Pool to 10%"
  expect spans(text) == [(1, 2), (3, 4)]
  expect left_out(text) == [5, 6, 7]
}

test "a mistyped round keeps its lines from the round before, even if it's indented itself" {
  text = "{founding}{seed}  Series A at $30m\n    Harbor invests $8m\n    Pool to 10%"
  expect spans(text) == [(1, 2), (3, 4)]
  expect left_out(text) == [5, 6, 7]
}

test "a round's pool doesn't become an event when the investor above it loses their indent" {
  expect left_out("{founding}{seed}Kim invests $1m\n  Pool to 10%") == [5, 6]
}

test "a line in the wrong place is left out alone" {
  expect left_out("{founding}Fund invests $2m") == [3]
  expect left_out("{founding}{seed}  Pool to 5%\n  Pool to 6%\n  Kim invests $1m") == [6]
  expect left_out("{founding}{seed}  Ana invests $1k early\n  Kim inv\n  Lee invests $1m") == [5, 6]
}

const amount_advice = "Write an amount such as $5,000, $250k or $1.5m."

const investment_advice =
  "Write a round’s investment as in “Harbor invests $2m”, with nothing after the amount."

const terms_advice = "Give the terms as in “at $5m cap or 20% discount”."

table Filler | text: Str {
  million    | "million"
  figure     | "$5m"
  portion    | "20%"
  at         | "at"
  safe       | "SAFE"
  capital    | "capital"
  escape     | "escape"
}

test "a round's investor isn't told to give terms that they didn't mention" (
  first: Filler,
  rest: [Filler?; 3],
) {
  fillers = [first] + rest.filter_map(it => it)
  words = fillers.map(it => it.text).join(" ")
  line = "{each("Harbor", "Discount Cap")} {each("invests", "lends")} $1 {words}"
  expect advice("{seed}  {line}")
    == [if fillers.has(:at) { investment_advice } else { amount_advice }]
  expect advice("{seed}{line}") == [terms_advice]
}

test "an unreadable investment under a round keeps any advice that fits it" {
  line = each(
    "Harbor invests $1 million at $5m cap",
    "Harbor invests $1m at a 20 percent Discount.",
    "Harbor invests $1m (capped)",
    "Harbor invests £1m",
    "Pool invests $1m",
  )
  expect advice("{seed}  {line}") == advice("{seed}{line}")
}

const preference_advice = "Write a round’s preference as in “1.5x preference” or "
  + "“2x senior participating preference”, with nothing else on its line."

test "a preference that can't be read is told how to write one, or its multiple" {
  for line in [
    "preference",
    "senior preference",
    "2 preference",
    "2x",
    "2x senior",
    "2x pref",
    "senior 2x preference",
    "2x preference senior",
    "2x senior senior preference",
    "1x non-participating preference",
    "2x preference capped at 3x",
    "Liquidation preference",
    "Harbor gets 2x preference",
    "Harbor invests $1m with a 2x preference",
  ] {
    expect advice("{seed}  {line}") == [preference_advice]
  }

  for multiple in ["10.01", "11", "-1", "1.125", "1.000", "1,5", "0.01k", ""] {
    expect advice("{seed}  {multiple}x preference")
      == ["Write a multiple from 0x to 10x, with up to two decimals."]
  }
}

test "a second or misplaced preference is told which it is" {
  expect advice("{seed}  1x preference\n  2x preference")
    == ["This round already has a preference."]
  expect advice(each("{seed}2x preference", "{founding}  2x preference"))
    == ["A preference belongs to a round. Put it just under one, with an indent."]
}

test "a preference that's out of place takes no other line with it" {
  faulty = each("2x preference", "  2x preference")
  text = "{seed}  1.5x preference\nFAULTY\n    Kim invests $1m"
  expect left_out(text.replace("FAULTY", faulty)) == [4]
  expect read_script(text.replace("FAULTY", faulty)).entries
    == read_script(text.replace("FAULTY", "")).entries
}

test "a preference that can't be read takes the lines under it" {
  faulty = each("11x preference", "  2x senior")
  text = "{seed}  1.5x preference\n{faulty}\n    Kim invests $1m"
  expect left_out(text) == [4, 5]
  expect read_script(text).entries == read_script("{seed}  1.5x preference").entries
}

test "a preference is still told how to write one if it's indented, or has no amount" {
  expect advice(each("{seed}  2x preference at $5m", "{seed}2x preference capped at 3x"))
    == [preference_advice]
}

test "advice on a preference comes before any other, unless the name is missing or a second pool's" {
  line = each("2027 ESOP gets", "Pool invests", "Ana invests $2000b", "Ana invests £1m")
  expect advice("{seed}{line} 2x preference") == [preference_advice]
  expect advice("{seed}Bonus option pool gets 2x preference")
    == ["There’s one pool, so call it just “Option pool”."]
  expect advice("{seed}gets 2x preference") == ["Begin with a name, as in “Maya has 4m shares”."]
}

test "a mistyped round that sounds like a preference keeps its lines from the round before" {
  round = each("Series A, 2x preference", "Senior round $8m", "2nd round at $8m pre, 2x preference")
  expect left_out("{seed}{round}\n  Harbor invests $8m") == [3, 4]
}

test "a sale that can't be read, or is under a round, is told what to change" {
  expect advice(each("Sell", "Sell at $40m", "Sell for $40 million", "Sell the company for $40m"))
    == ["Write a sale as in “Sell for $40m”."]
  expect advice("Sell for £0.001") == ["A sale’s price is in whole pence."]
  expect advice("{seed}Sell for £40m")
    == ["This story is in dollars, so write every amount with $."]
  expect advice("{seed}  Sell for $40m") == [
    "A round has only new money, a pool and a preference. Put this before or after it, with no indent.",
  ]
}

const price_advice =
  "Write an exercise price as in “options at $0.25”, or leave it off if they’re free."

test "an exercise price that can't be read is told how to write one" {
  ending = each(
    "at",
    "at cost",
    "at $0",
    "at -$1",
    "at $0,25",
    "at $0.0000001",
    "at 25 cents",
    "at 20% discount",
    "at $0.25 each",
    "at $1 at $2",
    "for $0.25",
    "$0.25",
  )
  expect advice("Lee gets 5 options {ending}") == [price_advice]
}

test "an exercise price that might be in thousands is told how to write it either way" {
  expect advice("Lee gets 5 options at €1.125")
    == ["That might mean thousands, so write €1.1250 or €1,125."]
}

test "a price on shares or on the pool is told to go, even if it can't be read" {
  price = each("$0.10", "£1", "cost")
  expect advice("{seed}Tom {each("has", "gets")} 1m shares at {price}")
    == ["Only options have an exercise price, so end this line at “shares”."]
  expect advice("{seed}Option pool gets 1m {each("options", "shares")} at {price}")
    == ["The pool has no exercise price. Put one on each grant to a person."]
}

test "other words after a holding aren't taken for a price" {
  expect advice("Lee gets 5 {each("options", "shares")} over 4 years")
    == ["End with a number of shares or options, as in “4m shares”."]
}

test "a typed grant is read back exactly" (options: Shares, price: Money?) {
  if options == 0 { return }
  ending = price.map(it => " at {typed_money(it)}") else ""
  expect read_script("\nLee gets {options} options{ending}").entries.map(entry => entry.event)
    == [:grant(Grant { line: 1, name: "Lee", options, price })]
}

data Raise {
  early: Terms,
  valuation: Valuation,
  amounts: [Money?; 3],
  pool: Percent?,
  preference: Preference?,
}

fn typed_money(amount: Money) -> Text { "${amount / 1_000_000}.{(amount % 1_000_000).zero_pad(6)}" }

fn typed_percent(percent: Percent) -> Text { "{percent / 100}.{(percent % 100).zero_pad(2)}%" }

fn type_early(edit lines: List<Text>, terms: Terms) -> Event {
  cap = terms.cap.map(it => "{typed_money(it)} cap or ") else ""
  lines.push(
    "Ana invests {typed_money(terms.amount)} at {cap}{typed_percent(terms.discount)} discount"
  )
  :early(EarlyInvestment { line: lines.size - 1, investor: "Ana", terms })
}

fn type_round(edit lines: List<Text>, raise: Raise) -> Event {
  lines.push(match raise.valuation {
    :pre_money(worth) => "Seed at {typed_money(worth)} pre-money"
    :post_money(worth) => "Seed at {typed_money(worth)} post-money"
  })

  var round = FundingRound { name: "Seed", valuation: raise.valuation }
  for i, amount in raise.amounts.filter_map(it => it) {
    round.investments.push(Investment { line: lines.size, investor: "Fund {i}", amount })
    lines.push("  Fund {i} invests {typed_money(amount)}")
  }

  if raise.pool is some(percent) {
    round.pool = PoolTarget { line: lines.size, percent }
    lines.push("  Pool to {typed_percent(percent)}")
  }

  if raise.preference is some(terms) {
    round.preference = terms
    senior = if terms.is_senior { " senior" } else { "" }
    participating = if terms.is_participating { " participating" } else { "" }
    multiple = "{terms.multiple / 100}.{(terms.multiple % 100).zero_pad(2)}"
    lines.push("  {multiple}x{participating}{senior} preference")
  }

  :round(round)
}

// The proofs begin with the events, so nothing proves that those have the figures that were typed.
test "typed terms are read back exactly, each with its own line" (raises: [Raise; 2]) {
  var lines = List<Text>(), events = List<Event>()
  for raise in raises {
    events.push(type_early(edit lines, raise.early))
    events.push(type_round(edit lines, raise))
  }

  script = read_script(lines.join("\n"))
  expect script.problems.is_empty()
  expect script.entries.map(entry => entry.event) == events
}

table Row         | text: Str {
  round           | "Seed at $8m pre"
  investor        | "Fund invests $2m"
  pool            | "Pool to 10%"
  grant           | "Kim gets 5 options"
  unreadable      | "Series A at $30m"
  preference      | "2x preference"
  bad_preference  | "11x preference"
  bad_investor    | "Lee invest $1m at $8m pre"
  commented_round | "# Series B at $90m pre"
  comment         | "# Series B at some point"
}

type Depth = Int where 0 <= it <= 2

// The lines that others can be under, or that can come between. A commented-out round is one of
// them, unless it's a second valuation for a round that has no lines yet. A preference that reads
// in full isn't, if it was left out.
fn lines_that_count(rows: [(Depth, Row)], faulty: [Int]) -> List<Int> {
  var lines = List<Int>()
  for line, (_, row) in rows {
    follows_a_round = lines.last() is some(last) and rows[last].1 == :round
    if row == :comment or (row == :commented_round and follows_a_round) { continue }
    if row == :preference and faulty.has(line) { continue }
    lines.push(line)
  }

  lines
}

// The lines that `line` is indented under, nearest first, of those that are a round, are a
// commented-out round or were left out. A round ends whatever is above it.
fn headings_of(rows: [(Depth, Row)], line: Int, faulty: [Int]) -> List<Int> {
  var headings = List<Int>(), least = rows[line].0
  for above in lines_that_count(rows[..line], faulty).reversed() {
    (depth, row) = rows[above]
    if depth < least and (row is :round | :commented_round or faulty.has(above)) {
      headings.push(above)
    }

    if row == :round { break }
    least = min(least, depth)
  }

  headings
}

// A mistyped investor reads as a round, unless they're under one, however that was typed.
fn as_read(typed: [(Depth, Row)], faulty: [Int]) -> List<(Depth, Row)> {
  var rows: List<(Depth, Row)> = typed
  for line, (depth, row) in typed {
    is_under_round = headings_of(rows, line, faulty)
      .any(above => rows[above].1 is :round | :commented_round | :unreadable)
    if row == :bad_investor and not is_under_round { rows[line] = (depth, :round) }
  }

  rows
}

// A preference doesn't keep its line, so it's taken to be the first that wasn't left out.
fn has_term(entry: Entry, line: Int, preferences: [Int]) -> Bool {
  :round(round) = entry.event else return false
  preference = preferences.first_where(it => it > entry.first_line)
  round.pool?.line == line
    or round.investments.any(it => it.line == line)
    or (round.preference is not none and preference == line)
}

const commented_advice = "This line’s round is commented out."

test "however lines are indented, each goes with the one that it's under" (
  typed: [(Depth, Row); 20],
) {
  text = typed.map(((depth, row)) => "{"  ".repeat(depth)}{row.text}").join("\n")
  script = read_script(text)
  faulty = script.problems.map(problem => problem.line)
  rows = as_read(typed, faulty)
  preferences = List
    .filled_by(rows.size, line => line)
    .filter(line => rows[line].1 == :preference and not faulty.has(line))
  for line, (_, row) in rows {
    joined = script.entries.first_where(entry => has_term(entry, line, preferences))?.first_line
    is_event = script.entries.any(entry => entry.first_line == line)
    is_comment = row is :comment | :commented_round
    headings = headings_of(rows, line, faulty)
    heading = headings.first()
    expect is_event == (row == :round or (heading is none and row is :pool | :grant))
    expect faulty.has(line) == (not is_comment and not is_event and joined is none)
    expect joined is none or joined == heading
    if row == :investor and heading is some(above) and rows[above].1 == :round {
      expect joined == above
    }

    expect script.problems.has(Problem { line, fault: :mistake(:under_a_commented_round) })
      == (faulty.has(line) and headings.any(above => rows[above].1 == :commented_round))
  }
}

// Two rounds, with `middle` between them as line 2, and lines of its own on lines 3 to 5.
fn around(middle: Str) -> Text {
  "{seed}{middle}\n  Harbor invests $8m\n  Pool to 10%\n  2x preference\nSeries B at $90m pre\n  Kim invests $9m"
}

const without_the_middle = "{seed}\n\n\n\nSeries B at $90m pre\n  Kim invests $9m"

test "however a round is commented out, the other rounds are as if it had been erased" {
  mark = each("#", "# ", "## ", "#\t", " # ", "\u{200b}#\u{a0}")
  round = each(
    "Series A at $30m pre-money",
    "2027 Preferred at a 30,000,000 post valuation.",
    "Series A at $30m pre # or $35m",
    "Series A at £30m pre",
  )
  text = around("{mark}{round}")
  expect read_script(text).entries == read_script(without_the_middle).entries
  expect left_out(text) == [4, 5, 6]
  expect advice(text) == List<Text>.filled(3, commented_advice)
}

table Word       | text: Str {
  year           | "2027"
  ordinal        | "2nd"
  multiple       | "2x"
  large_multiple | "11x"
  apex           | "Apex"
  series         | "Series A"
  senior         | "senior"
  participating  | "participating"
  preferred      | "Preferred"
  preference     | "preference"
  at             | "at"
  amount         | "$40m"
  pre_money      | "pre-money"
  misspelled     | "premoney"
  verb           | "invests"
}

fn phrase(words: [Word?]) -> Text { words.filter_map(it => it).map(it => it.text).join(" ") }

test "whatever is typed for a round, its lines join no other unless it reads as a preference" (
  first: Word,
  rest: [Word?; 5],
) {
  middle = "{first.text} {phrase(rest)}"
  reading = read_at(:unindented, Sentence(middle), :dollars)
  if reading is :statement(:preference(_)) { return }

  text = around(middle)
  expect read_script(text).entries.filter(entry => entry.first_line is not 2..=5)
    == read_script(without_the_middle).entries
  if reading is not :statement(_) { expect left_out(text) == [3, 4, 5, 6] }
}

test "an unindented line with “at” and an amount isn't told how to write a preference" (
  before: [Word?; 3],
  after: [Word?; 3],
) {
  amount = each("$40m", "40m", "£40m,", "$40mm", "40 million")
  line = "{phrase(before)} at {amount} {phrase(after)}".trim()
  expect not advice("{seed}{line}").any(it => it == preference_advice or it.contains("multiple"))
}

test "whatever is typed around an investor's money and “at”, the round goes on without it" (
  name: [Word?; 2],
  ending: [Word?; 2],
) {
  amount = each("$1m", "1m", "£5", "(US$1.5mm)", "500,000", "5000", "2 million")
  line = "Harbor {phrase(name)} {amount} at {each("$8m pre-money", "")} {phrase(ending)}"
  rest = "  Lee invests $1m\n  Pool to 20%\n  2x preference"
  text = "{seed}  {line}\n{rest}"

  // One that ends in "invests $40m" or "invests 2027" can be read, with the rest as a name.
  is_readable = ending is [some(:verb), some(:amount | :year)] and not name.has(:verb)
  expect spans(text) == [(1, 6)]
  expect left_out(text) == if is_readable { [] } else { [3] }
  expect is_readable or read_script(text).entries == read_script("{seed}\n{rest}").entries
}

test "an investor with money and “at” in their name is still read" {
  text = "{seed}  Harbor $1m at $8m pre-money invests $40m"
  expect spans(text) == [(1, 3)] and left_out(text).is_empty()
}

test "an unreadable line with money before “at” is told how to write an investment" {
  line = each(
    "Harbor invest $1m at $8m pre-money",
    "Harbor invests $1m at $8m pre-money",
    "Harbor gets $1m at $8m pre-money",
    "Harbor buys 1m shares at $1",
    "Harbor invests $1m at $8m pre with a 2x preference",
    "10x Fund puts $1m at $8m, preferred",
    "Sam at Harbor puts $1m in at $8m post",
  )
  expect advice("{seed}  {line}") == [investment_advice]
  expect advice("{seed}  Lee gets 5,000 options at cost") == [price_advice]
}

test "commenting out a mistyped investor changes nothing else" {
  comment = "{each("#  ", "#   ", "#\t", "  # ")}Harbor invest $1m at $8m pre-money"
  rest = "    Lee invests $1m"
  expect read_script("{seed}{comment}\n{rest}") == read_script("{seed}\n{rest}")
}

test "any other readable round starts a round, whatever it's indented under" {
  (above, round) = each(
    (seed, "Series 2"),
    (seed, "2027 Bridge"),
    (seed, "Ke$ha round"),
    ("Series A at $30m\n\n", "Bridge"),
    ("# Series A at $30m pre\n\n", "Bridge"),
    ("Plan B, not agreed:\n\n", "$2m bridge"),
  )
  expect spans("{above}  {round} at $9m pre\n    Kim invests $2m").last() == (3, 4)
}

test "any other comment changes nothing" {
  comment = each(
    "#",
    "# Hiring",
    "# Series A at $30m",
    "# Ana invests $1m at $5m cap",
    "# Harbor invests $1m at $8m pre-money",
    "# Sell for $40m",
    "# Later # Series A at $30m pre",
  )
  expect read_script(around(comment)) == read_script(around(""))
}

test "a round with money in its name can be commented out too" {
  text = around("{each("#", "# ")}$8m Series A at $30m pre")
  expect read_script(text).entries == read_script(without_the_middle).entries
}

test "a line that was left out is still its round's own, so no second valuation follows it" {
  expect left_out("Seed at $8m pre\n  Fund invest $2m\n# Series A at $30m pre\n  Kim invests $1m")
    == [2, 4]
}
