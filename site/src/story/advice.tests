// What a line that's left out is told.
import ./story { tell }
import ./story_helpers {
  Word, advice, complaints, founding, holders, last_table, listed, maya_and_north, phrase, seed,
  titles,
}

const amount_advice = "Write an amount such as $5,000, $250k or $1.5m."

const investment_advice =
  "Write a round’s investment as in “Harbor invests $2m”, with nothing after the amount."

const terms_advice = "Give the terms as in “at $5m cap or 20% discount”."

const preference_advice = "Write a round’s preference as in “1.5x preference” or "
  + "“2x senior participating preference”, with nothing else on its line."

const price_advice =
  "Write an exercise price as in “options at $0.25”, or leave it off if they’re free."

test "a round closes without an amount that can't be read, and says how to write one" {
  story = tell("""
    Maya has 8m shares
    Seed at $8m pre-money
      North invests $1m
      Harbor invests $1 million
    """)
  expect complaints(story) == ["4: Write an amount such as $5,000, $250k or $1.5m."]
  expect titles(story) == ["Founding", "Seed"]
  expect holders(story.scenes[1]) == ["Maya 8000000", "North 1000000"]
}

table Filler | text: Str {
  million    | "million"
  figure     | "$5m"
  portion    | "20%"
  at         | "at"
  safe       | "SAFE"
  capital    | "capital"
  escape     | "escape"
}

test "a round's investor isn't told to give terms that they didn't mention" (
  first: Filler,
  rest: [Filler?; 3],
) {
  fillers = [first] + rest.filter_map(it => it)
  words = fillers.map(it => it.text).join(" ")
  line = "{each("Harbor", "Discount Cap")} {each("invests", "lends")} $1 {words}"
  expect advice("{seed}  {line}")
    == [if fillers.has(:at) { investment_advice } else { amount_advice }]
  expect advice("{seed}{line}") == [terms_advice]
}

test "an unreadable investment under a round keeps any advice that fits it" {
  line = each(
    "Harbor invests $1 million at $5m cap",
    "Harbor invests $1m at a 20 percent Discount.",
    "Harbor invests $1m (capped)",
    "Harbor invests £1m",
    "Pool invests $1m",
  )
  expect advice("{seed}  {line}") == advice("{seed}{line}")
}

test "an unreadable line with money before “at” is told how to write an investment" {
  line = each(
    "Harbor invest $1m at $8m pre-money",
    "Harbor invests $1m at $8m pre-money",
    "Harbor gets $1m at $8m pre-money",
    "Harbor buys 1m shares at $1",
    "Harbor invests $1m at $8m pre with a 2x preference",
    "10x Fund puts $1m at $8m, preferred",
    "Sam at Harbor puts $1m in at $8m post",
  )
  expect advice("{seed}  {line}") == [investment_advice]
  expect advice("{seed}  Lee gets 5,000 options at cost") == [price_advice]
}

test "a preference that can't be read is told how to write one, or its multiple" {
  for line in [
    "preference",
    "senior preference",
    "2 preference",
    "2x",
    "2x senior",
    "2x pref",
    "senior 2x preference",
    "2x preference senior",
    "2x senior senior preference",
    "1x non-participating preference",
    "2x preference capped at 3x",
    "Liquidation preference",
    "Harbor gets 2x preference",
    "Harbor invests $1m with a 2x preference",
  ] {
    expect advice("{seed}  {line}") == [preference_advice]
  }

  for multiple in ["10.01", "11", "-1", "1.125", "1.000", "1,5", "0.01k", ""] {
    expect advice("{seed}  {multiple}x preference")
      == ["Write a multiple from 0x to 10x, with up to two decimals."]
  }
}

test "a second or misplaced preference is told which it is" {
  expect advice("{seed}  1x preference\n  2x preference")
    == ["This round already has a preference."]
  expect advice(each("{seed}2x preference", "{founding}  2x preference"))
    == ["A preference belongs to a round. Put it just under one, with an indent."]
}

test "a preference is still told how to write one if it's indented, or has no amount" {
  expect advice(each("{seed}  2x preference at $5m", "{seed}2x preference capped at 3x"))
    == [preference_advice]
}

test "advice on a preference comes before any other, unless the name is missing or a second pool's" {
  line = each("2027 ESOP gets", "Pool invests", "Ana invests $2000b", "Ana invests £1m")
  expect advice("{seed}{line} 2x preference") == [preference_advice]
  expect advice("{seed}Bonus option pool gets 2x preference")
    == ["There’s one pool, so call it just “Option pool”."]
  expect advice("{seed}gets 2x preference") == ["Begin with a name, as in “Maya has 4m shares”."]
}

test "an unindented line with “at” and an amount isn't told how to write a preference" (
  before: [Word?; 3],
  after: [Word?; 3],
) {
  amount = each("$40m", "40m", "£40m,", "$40mm", "40 million")
  line = "{phrase(before)} at {amount} {phrase(after)}".trim()
  expect not advice("{seed}{line}").any(it => it == preference_advice or it.contains("multiple"))
}

test "a line with “at” and an amount is taken for a round, unless it's indented" {
  story = tell("""
    {maya_and_north}
    Plan B:
      2x preference at $5m
    2x preference at $5m
    Harbor invest $1m at $8m pre-money
    """)
  expect listed(story) == [4, 5, 6, 7]
  expect complaints(story)[1..] == [
    "5: Write a round’s preference as in “1.5x preference” or "
      + "“2x senior participating preference”, with nothing else on its line.",
    "6: End with a valuation, as in “$8m pre-money” or “post-money”.",
    "7: Indent an investor under this round, as in “Harbor invests $2m”.",
  ]
  expect last_table(story).stake(:person("Maya")) == 80_00
}

test "a sale that can't be read, or is under a round, is told what to change" {
  expect advice(each("Sell", "Sell at $40m", "Sell for $40 million", "Sell the company for $40m"))
    == ["Write a sale as in “Sell for $40m”."]
  expect advice("Sell for £0.001") == ["A sale’s price is in whole pence."]
  expect advice("{seed}Sell for £40m")
    == ["This story is in dollars, so write every amount with $."]
  expect advice("{seed}  Sell for $40m") == [
    "A round has only new money, a pool and a preference. Put this before or after it, with no indent.",
  ]
}

test "an exercise price that can't be read is told how to write one" {
  ending = each(
    "at",
    "at cost",
    "at $0",
    "at -$1",
    "at $0,25",
    "at $0.0000001",
    "at 25 cents",
    "at 20% discount",
    "at $0.25 each",
    "at $1 at $2",
    "for $0.25",
    "$0.25",
  )
  expect advice("Lee gets 5 options {ending}") == [price_advice]
}

test "an exercise price that might be in thousands is told how to write it either way" {
  expect advice("Lee gets 5 options at €1.125")
    == ["That might mean thousands, so write €1.1250 or €1,125."]
}

test "a price on shares or on the pool is told to go, even if it can't be read" {
  price = each("$0.10", "£1", "cost")
  expect advice("{seed}Tom {each("has", "gets")} 1m shares at {price}")
    == ["Only options have an exercise price, so end this line at “shares”."]
  expect advice("{seed}Option pool gets 1m {each("options", "shares")} at {price}")
    == ["The pool has no exercise price. Put one on each grant to a person."]
}

test "other words after a holding aren't taken for a price" {
  expect advice("Lee gets 5 {each("options", "shares")} over 4 years")
    == ["End with a number of shares or options, as in “4m shares”."]
}
