import ../rules/early { Terms }
import ../rules/event { Valuation }
import ../rules/preference { Preference }
import ../rules/units { Money, Percent, Shares }

test "a typed grant is read back exactly" (options: Shares, price: Money?) {
  if options == 0 { return }
  ending = price.map(it => " at {typed_money(it)}") else ""
  expect read_script("\nLee gets {options} options{ending}").entries.map(entry => entry.event)
    == [:grant(Grant { line: 1, name: "Lee", options, price })]
}

data Raise {
  early: Terms,
  valuation: Valuation,
  amounts: [Money?; 3],
  pool: Percent?,
  preference: Preference?,
}

fn typed_money(amount: Money) -> Text { "${amount / 1_000_000}.{(amount % 1_000_000).zero_pad(6)}" }

fn typed_percent(percent: Percent) -> Text { "{percent / 100}.{(percent % 100).zero_pad(2)}%" }

fn type_early(edit lines: List<Text>, terms: Terms) -> Event {
  cap = terms.cap.map(it => "{typed_money(it)} cap or ") else ""
  lines.push(
    "Ana invests {typed_money(terms.amount)} at {cap}{typed_percent(terms.discount)} discount"
  )
  :early(EarlyInvestment { line: lines.size - 1, investor: "Ana", terms })
}

fn type_round(edit lines: List<Text>, raise: Raise) -> Event {
  lines.push(match raise.valuation {
    :pre_money(worth) => "Seed at {typed_money(worth)} pre-money"
    :post_money(worth) => "Seed at {typed_money(worth)} post-money"
  })

  var round = FundingRound { name: "Seed", valuation: raise.valuation }
  for i, amount in raise.amounts.filter_map(it => it) {
    round.investments.push(Investment { line: lines.size, investor: "Fund {i}", amount })
    lines.push("  Fund {i} invests {typed_money(amount)}")
  }

  if raise.pool is some(percent) {
    round.pool = PoolTarget { line: lines.size, percent }
    lines.push("  Pool to {typed_percent(percent)}")
  }

  if raise.preference is some(terms) {
    round.preference = terms
    senior = if terms.is_senior { " senior" } else { "" }
    participating = if terms.is_participating { " participating" } else { "" }
    multiple = "{terms.multiple / 100}.{(terms.multiple % 100).zero_pad(2)}"
    lines.push("  {multiple}x{participating}{senior} preference")
  }

  :round(round)
}

// The proofs begin with the events, so nothing proves that those have the figures that were typed.
test "typed terms are read back exactly, each with its own line" (raises: [Raise; 2]) {
  var lines = List<Text>(), events = List<Event>()
  for raise in raises {
    events.push(type_early(edit lines, raise.early))
    events.push(type_round(edit lines, raise))
  }

  script = read_script(lines.join("\n"))
  expect script.problems.is_empty()
  expect script.entries.map(entry => entry.event) == events
}
