import ../rules/event { Grant }
import ../rules/rule_helpers { million }
import ./script { read_script }
import ./story { Story, tell }
import ./story_helpers { complaints, holders, last_payouts, line, maya_and_north }
import ./wording { explain }

test "a stock option pool is the pool" {
  expect line("Stock option pool has 1m shares") == :shares(:pool, :has, 1_000_000)
}

test "whatever comes before “option pool”, its shares never go to a person" (before: Text) {
  statement = line("{before} {each("option pool", "Options Pool")} has 5 shares") catch _ { return }
  expect statement == :shares(:pool, :has, 5)
}

// What a line is read as, or why it can't be.
fn reading(text: Str) -> Text {
  "{line(text)}" catch error {
    if error is Mistake(mistake) { explain(:mistake(mistake), :dollars) } else { "{error}" }
  }
}

table Gap    | text: Str {
  space      | " "
  hyphen     | "-"
  dash       | " — "
  colon      | ": "
  open       | " ("
  close      | ") "
  quote      | "”"
  apostrophe | "’"
  slash      | "/"
  stop       | "."
  underscore | "_"
}

table Extra | text: Str {
  nothing   | ""
  the       | "The"
  year      | "2027"
  company   | "Zoë"
  state     | "unallocated"
}

test "however a name with “ESOP” or “option pool” is dressed, it's the pool or is told to be" (
  extras: [Extra; 2],
  gaps: [Gap; 3],
) {
  core = each("ESOP", "eSoP", "Option{gaps[1].text}pool", "OPTIONS{gaps[1].text}Pool")
  name = "{extras[0].text}{gaps[0].text}{core}{gaps[2].text}{extras[1].text}"
  rest = each("has 5 shares", "gets 5 options")
  answer = reading("{name} {rest}")
  expect answer == reading("Pool {rest}") or answer.contains("call it just “Option pool”")
}

test "punctuation within the word “ESOP” doesn't make it a person" {
  expect line("{each("E.S.O.P.", "2027 E-S-O-P", "ESOP2027")} has 5 shares") fails Mistake(_)
}

test "“ESOP” and “Equity pool” work wherever “Pool” does" {
  sentence = each(
    "N has 5 shares",
    "The N, gets 5 options",
    "Employee N. holds 5 shares",
    "N gets 5 options at $1",
    "N to 10%",
    "N to 100%",
    "N invests $1m",
  )
  expect reading(sentence.replace("N", each("ESOP", "esop", "Equity pool")))
    == reading(sentence.replace("N", "Pool"))
}

test "a name that's only like the pool's is a person's" {
  name = each("Tim Pool", "Aesop", "Esopé", "E. Sop", "Adoption pool", "Option Poole", "Equity")
  expect line("{name} has 5 shares") == :shares(:person(name), :has, 5)
}

test "an investor may have “ESOP” in their name" {
  expect line("ESOP Partners invests $1m") == :invests("ESOP Partners", million)
}

// A $10m sale after `name` is given a fifth of the shares.
fn sale_with(name: Str) -> Story {
  tell("Maya has 8m shares\n{name} has 2m shares\nSell for $10m")
}

test "an ESOP or an equity pool is the pool, and isn't paid in a sale" {
  story = sale_with(each("ESOP", "Equity pool"))
  expect last_payouts(story) == [("Maya", 10_000_000_00)]
  expect story.scenes.last().map(holders) == ["Maya 8000000", "Option pool 2000000"]
  expect story.problems.is_empty()
}

test "an unfamiliar name for the pool is left out, but Tim Pool is paid" {
  story = sale_with(each("Option pool (unallocated)", "Option pool:", "2027 ESOP"))
  expect last_payouts(story) == [("Maya", 10_000_000_00)]
  expect story.scenes.last().map(holders) == ["Maya 8000000"]
  expect complaints(story) == ["2: There’s one pool, so call it just “Option pool”."]
  expect last_payouts(sale_with("Tim Pool")) == [("Maya", 8_000_000_00), ("Tim Pool", 2_000_000_00)]
}

test "a name that mentions the pool may invest but not be given shares, and “Pool:” is a person" {
  story = tell("""
    {maya_and_north}
      ESOP Partners invests $2m
    ESOP Partners gets 1m shares
    Bonus option pool invests $1m early
    Pool: has 4m shares
    Sell for $32m
    """)
  expect complaints(story) == [
    "5: There’s one pool, so call it just “Option pool”.",
    "6: There’s one pool, so call it just “Option pool”.",
  ]
  expect last_payouts(story) == [
    ("Maya", 16_000_000_00), ("North", 4_000_000_00), ("ESOP Partners", 4_000_000_00),
    ("Pool:", 8_000_000_00),
  ]
}

test "a name is one person however it's capitalized" {
  script = read_script("Zoë has 5 shares\nZOË\u{a0}gets 1 option")
  expect script.entries[1].event == :grant(Grant { line: 1, name: "Zoë", options: 1 })
}

table Ending | text: Str {
  bare       | ""
  comma      | ","
  stop       | "."
  both       | ".,"
  ellipsis   | "..."
  apart      | " ,"
}

fn punctuated(words: [Str], endings: [Ending; 2]) -> Text {
  "{words[0]}{endings[0].text} {words[1]}{endings[1].text}"
}

test "a later spelling reads as the first, however their words end" (
  first: [Ending; 2],
  later: [Ending; 2],
) {
  words = each(["Acme", "Inc"], ["Option", "pool"])
  sentence = each(
    "N has 5 shares",
    "N gets 5 options",
    "N invests $5 early",
    "Seed at $8m pre\n  N invests $2m",
    "N to 10%",
  )
  name = punctuated(words, first)
  expect read_script("{name} has 9 shares\n{sentence.replace("N", punctuated(words, later))}")
    == read_script("{name} has 9 shares\n{sentence.replace("N", name)}")
}

test "any other difference makes another holder" {
  name = each("JP Morgan", "J. P. Morgan", "J.P.Morgan", ".J.P. Morgan", "J.P. Morgan!")
  script = read_script("J.P. Morgan has 5 shares\n{name} gets 1 option")
  expect script.entries[1].event == :grant(Grant { line: 1, name, options: 1 })
}
