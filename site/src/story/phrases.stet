// A sample of each kind of event, for someone to add and then change.
import ./figures { Currency }
import ./script { last_line_with }

pub table Phrase | label: Str      | sample: Str {
  shares         | "Shares"        | "Sam gets 1,000,000 shares"
  early          | "Early money"   | "Kim invests $100k at $8m cap or 20% discount"
  round          | "Round"         | "Next round at $200m pre-money\n  Orchard invests $25m\n  Pool to 10%"
  preference     | "Preference"    | "  1.5x preference"
  pool           | "Pool top-up"   | "Pool to 15%"
  grant          | "Staff options" | "Lee gets 50,000 options"
  sale           | "Sale"          | "Sell for $40m"
}

pub fn Phrase.text(self, currency: Currency) -> Text { @sample.replace("$", currency.symbol) }

// The line that a new event should follow. That's the cursor's, unless it would come between lines
// that belong together.
pub fn line_to_follow(lines: [Str], cursor_line: Int) -> Int {
  last_line_with(lines.join("\n"), min(cursor_line, lines.size - 1))
}

expect line_to_follow([""], 3) == 0
expect line_to_follow(["a", "", "b", " c"], 0) == 0
expect line_to_follow(["a", " b", "# c", " d", "", "e"], each(0..=3)) == 3
