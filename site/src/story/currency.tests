// Which line sets a story's currency.
import ./figures { Currency }
import ./script { read_script }
import ./story_helpers { advice, seed }

test "the first amount outside a comment sets the currency" {
  expect read_script("# Not $\nAna invests £5 early\nKim invests $5 early").currency == :pounds
  expect read_script("Ke$ha has 5 shares\nAna invests €5 at").currency == :euros
  expect read_script("").currency == :dollars
}

test "a sign in a name, or in a line that can't be read, doesn't set the currency" {
  above = each("Ke$ha has 5 shares", "Goal: about $3m")
  expect read_script("{above}\nAna invests £5 early").currency == :pounds
}

test "a line with no money to count changes nothing below it" (
  currency: Currency,
  stray: Currency,
  digits: u8?,
) {
  word = "{each("", "Ke")}{stray.symbol}{digits.map(it => "{it}") else ""}"
  above = each("{word} has 5 shares", "{word} gets 5 options", "Goal: {word}", "Seed at {word}")
  story = seed.replace("$", currency.symbol)
  script = read_script("{above}\n{story}")
  expect script.currency == currency
  expect script.entries.last() == read_script("\n{story}").entries.last()
}

test "an exercise price sets the currency, unless its line can't be read" {
  expect read_script("Lee gets 5 options at £1\n{seed}").currency == :pounds
  expect read_script("{each("Lee", "Pool")} gets 5 shares at £1\n{seed}").currency == :dollars
  expect advice("{seed}Lee gets 5 options at £0.25")
    == ["This story is in dollars, so write every amount with $."]
}
