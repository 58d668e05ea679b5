import ./examples { Example }
import ./script

// The text of each event, apart from any that begins on `added`.
fn passages(lines: [Str], added: Int?) -> List<Text> {
  entries = script.read_script(lines.join("\n")).entries.filter(entry => entry.first_line != added)
  entries.map(entry => lines[entry.first_line..=entry.last_line].join("\n"))
}

test "wherever the cursor is, a new event leaves each of the others whole" {
  before = each(Example.all).text.lines()
  sample = each(Phrase.early, Phrase.round, Phrase.pool, Phrase.grant, Phrase.sale).sample.lines()
  added = line_to_follow(before, each(0..before.size)) + 1
  expect passages(before[..added] + sample + before[added..], added) == passages(before, none)
}

test "a new event passes indented lines, and stops at one with nothing before its words or its “#”" {
  (middle, last) = each(
    ("2x preference", 1),
    ("# Series A at $40m pre", 1),
    (" # Series A at $40m pre", 3),
    ("\u{200b}# Series A at $40m pre", 3),
    ("# Hiring", 3),
  )
  expect line_to_follow(["Seed at $8m pre", "  Fund invests $2m", middle, "    Later?"], 0) == last
}
