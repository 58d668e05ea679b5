import ./reading { read_at }
import ./script { read_script }
import ./statement { Sentence }
import ./story { tell }
import ./story_helpers {
  Word, advice, complaints, founding, holders, last_table, left_out, listed, maya_and_north, phrase,
  seed, spans, titles,
}

const seed_alone: List<Text> = ["Maya 8000000", "North 2000000"]

const seed_with_pool: List<Text> = ["Maya 8000000", "North 2666666", "Option pool 2666667"]

// Two rounds, with `middle` between them as line 2, and lines of its own on lines 3 to 5.
fn around(middle: Str) -> Text {
  "{seed}{middle}\n  Harbor invests $8m\n  Pool to 10%\n  2x preference\nSeries B at $90m pre\n  Kim invests $9m"
}

const without_the_middle = "{seed}\n\n\n\nSeries B at $90m pre\n  Kim invests $9m"

test "a pool belongs to a round only if it's indented, even past blank lines and comments" {
  expect spans("{founding}{seed}\n# Hiring\n\tPool to 10% # agreed") == [(1, 2), (3, 7)]
  expect spans("{founding}{seed}Pool to 10%") == [(1, 2), (3, 4), (5, 5)]
}

test "the lines under a mistyped round don't join the round before" {
  text = "{founding}{seed}Series A at $30\n  Harbor invests $8m\n  Pool to 10%"
  expect spans(text) == [(1, 2), (3, 4)]
  expect left_out(text) == [5, 6, 7]
}

test "a mistyped round keeps its lines from the round before, even if it's indented itself" {
  text = "{founding}{seed}  Series A at $30m\n    Harbor invests $8m\n    Pool to 10%"
  expect spans(text) == [(1, 2), (3, 4)]
  expect left_out(text) == [5, 6, 7]
}

test "a round's pool doesn't become an event when the investor above it loses their indent" {
  expect left_out("{founding}{seed}Kim invests $1m\n  Pool to 10%") == [5, 6]
}

test "a line in the wrong place is left out alone" {
  expect left_out("{founding}Fund invests $2m") == [3]
  expect left_out("{founding}{seed}  Pool to 5%\n  Pool to 6%\n  Kim invests $1m") == [6]
  expect left_out("{founding}{seed}  Ana invests $1k early\n  Kim inv\n  Lee invests $1m") == [5, 6]
}

test "any other readable round starts a round, whatever it's indented under" {
  (above, round) = each(
    (seed, "Series 2"),
    (seed, "2027 Bridge"),
    (seed, "Ke$ha round"),
    ("Series A at $30m\n\n", "Bridge"),
    ("# Series A at $30m pre\n\n", "Bridge"),
    ("Plan B, not agreed:\n\n", "$2m bridge"),
  )
  expect spans("{above}  {round} at $9m pre\n    Kim invests $2m").last() == (3, 4)
}

test "a mistyped round that sounds like a preference keeps its lines from the round before" {
  round = each("Series A, 2x preference", "Senior round $8m", "2nd round at $8m pre, 2x preference")
  expect left_out("{seed}{round}\n  Harbor invests $8m") == [3, 4]
}

test "a mistyped round that mentions a preference takes its investor with it" {
  round = each(
    "2027 Series A Preferred at $40m",
    "2nd round at $40m, 2x preference",
    "Apex preferred round at $40m",
    "Senior preferred round at $40m premoney",
  )
  story = tell("{maya_and_north}\n{round}\n  Harbor invests $5m")
  expect story.scenes.last().map(holders) == seed_alone
  expect complaints(story) == [
    "4: End with a valuation, as in “$8m pre-money” or “post-money”.",
    "5: This is indented under a line that was left out.",
  ]
}

test "whatever is typed for a round, its lines join no other unless it reads as a preference" (
  first: Word,
  rest: [Word?; 5],
) {
  middle = "{first.text} {phrase(rest)}"
  reading = read_at(:unindented, Sentence(middle), :dollars)
  if reading is :statement(:preference(_)) { return }

  text = around(middle)
  expect read_script(text).entries.filter(entry => entry.first_line is not 2..=5)
    == read_script(without_the_middle).entries
  if reading is not :statement(_) { expect left_out(text) == [3, 4, 5, 6] }
}

test "a preference that's out of place takes no other line with it" {
  faulty = each("2x preference", "  2x preference")
  text = "{seed}  1.5x preference\nFAULTY\n    Kim invests $1m"
  expect left_out(text.replace("FAULTY", faulty)) == [4]
  expect read_script(text.replace("FAULTY", faulty)).entries
    == read_script(text.replace("FAULTY", "")).entries
}

test "a preference that can't be read takes the lines under it" {
  faulty = each("11x preference", "  2x senior")
  text = "{seed}  1.5x preference\n{faulty}\n    Kim invests $1m"
  expect left_out(text) == [4, 5]
  expect read_script(text).entries == read_script("{seed}  1.5x preference").entries
}

test "only a preference that reads in full spares the line under it" {
  spared = tell("{maya_and_north}\n2x preference\n  Pool to 20%")
  expect listed(spared) == [4] and spared.scenes.last().map(holders) == seed_with_pool

  taken = tell("{maya_and_north}\n11x preference\n  Pool to 20%")
  expect listed(taken) == [4, 5] and taken.scenes.last().map(holders) == seed_alone
}

test "a mistyped investor is left out alone, and the round keeps its pool" {
  verb = each("invest", "puts in", "invests")
  story = tell("{maya_and_north}\n  Harbor {verb} $1m at $8m pre-money\n  Pool to 20%")
  expect story.scenes.last().map(holders) == seed_with_pool
  expect titles(story) == ["Founding", "Seed"]
  expect complaints(story)
    == ["4: Write a round’s investment as in “Harbor invests $2m”, with nothing after the amount."]
}

test "the investors and the preference below a mistyped investor are still the round's" {
  rest = "  Lee invests $1m\n  2x preference\nSell for $5m"
  story = tell("{maya_and_north}\n  Harbor invest $1m at $8m pre-money\n{rest}")
  expect listed(story) == [4]
  proceeds = story.scenes[2].outcome.proceeds else panic("the third moment is the sale")
  expect proceeds.preferences_in_cents() == 6_000_000_00
  expect ["North", "Lee", "Maya"].map(name => proceeds.paid_to(name))
    == [3_333_333_33, 1_666_666_67, 0]
}

test "an indented round with an amount in its name is taken for a mistyped investor" {
  story =
    tell("{maya_and_north}\n  Series 1b at $40m pre-money\n    Harbor invests $10m\n  Pool to 20%")
  expect complaints(story) == [
    "4: Write a round’s investment as in “Harbor invests $2m”, with nothing after the amount.",
    "5: This is indented under a line that was left out.",
  ]
  expect story.scenes[1].outcome.company.price == 750_000
  expect story.scenes.last().map(holders) == seed_with_pool
}

test "whatever is typed around an investor's money and “at”, the round goes on without it" (
  name: [Word?; 2],
  ending: [Word?; 2],
) {
  amount = each("$1m", "1m", "£5", "(US$1.5mm)", "500,000", "5000", "2 million")
  line = "Harbor {phrase(name)} {amount} at {each("$8m pre-money", "")} {phrase(ending)}"
  rest = "  Lee invests $1m\n  Pool to 20%\n  2x preference"
  text = "{seed}  {line}\n{rest}"

  // One that ends in "invests $40m" or "invests 2027" can be read, with the rest as a name.
  is_readable = ending is [some(:verb), some(:amount | :year)] and not name.has(:verb)
  expect spans(text) == [(1, 6)]
  expect left_out(text) == if is_readable { [] } else { [3] }
  expect is_readable or read_script(text).entries == read_script("{seed}\n{rest}").entries
}

test "an investor with money and “at” in their name is still read" {
  text = "{seed}  Harbor $1m at $8m pre-money invests $40m"
  expect spans(text) == [(1, 3)] and left_out(text).is_empty()
}

const commented_advice = "This line’s round is commented out."

test "commenting out a round leaves out its lines, and says why" {
  terms = "  Harbor invests $10m\n  Pool to 10%"
  story = tell("{maya_and_north}\n# Series A at $40m pre-money\n{terms}")
  expect story.scenes.last().map(holders) == seed_alone
  expect story.scenes[1].outcome.company.price == 1_000_000
  expect complaints(story)
    == ["5: This line’s round is commented out.", "6: This line’s round is commented out."]

  whole = tell(
    "{maya_and_north}\n# Series A at $40m pre-money\n{terms.replace("  ", each("#  ", "  # "))}"
  )
  expect whole.scenes == story.scenes and whole.problems.is_empty()
}

test "a second valuation just under a round is a plain comment" {
  story = tell("""
    Maya has 8m shares
    Seed at $8m pre-money
    # Seed at $12m pre-money
      North invests $2m
    # Hiring
      Pool to 20%
    """)
  expect story.problems.is_empty()
  expect story.scenes.last().map(holders) == seed_with_pool
  expect story.scenes[1].outcome.company.price == 750_000
}

test "however a round is commented out, the other rounds are as if it had been erased" {
  mark = each("#", "# ", "## ", "#\t", " # ", "\u{200b}#\u{a0}")
  round = each(
    "Series A at $30m pre-money",
    "2027 Preferred at a 30,000,000 post valuation.",
    "Series A at $30m pre # or $35m",
    "Series A at £30m pre",
  )
  text = around("{mark}{round}")
  expect read_script(text).entries == read_script(without_the_middle).entries
  expect left_out(text) == [4, 5, 6]
  expect advice(text) == List<Text>.filled(3, commented_advice)
}

test "a round with money in its name can be commented out too" {
  text = around("{each("#", "# ")}$8m Series A at $30m pre")
  expect read_script(text).entries == read_script(without_the_middle).entries
}

test "an indented round ends a commented-out one, and the lines after it count again" {
  story = tell("""
    {maya_and_north}
    # Series A at $40m pre-money
      Harbor invests $10m
      Bridge at $15m pre-money
        Lee invests $5m
      Tom gets 1m shares
    """)
  expect listed(story) == [5]
  expect story.scenes.filter_map(scene => scene.outcome.closing?.price) == [1_000_000, 1_500_000]
  expect story.scenes.last().map(holders)
    == ["Maya 8000000", "North 2000000", "Lee 3333333", "Tom 1000000"]
  expect last_table(story).stake(:person("Maya")) == 55_81
}

test "commenting out a mistyped investor changes nothing else" {
  comment = "{each("#  ", "#   ", "#\t", "  # ")}Harbor invest $1m at $8m pre-money"
  rest = "    Lee invests $1m"
  expect read_script("{seed}{comment}\n{rest}") == read_script("{seed}\n{rest}")
}

test "any other comment changes nothing" {
  comment = each(
    "#",
    "# Hiring",
    "# Series A at $30m",
    "# Ana invests $1m at $5m cap",
    "# Harbor invests $1m at $8m pre-money",
    "# Sell for $40m",
    "# Later # Series A at $30m pre",
  )
  expect read_script(around(comment)) == read_script(around(""))
}

test "a line that was left out is still its round's own, so no second valuation follows it" {
  expect left_out("Seed at $8m pre\n  Fund invest $2m\n# Series A at $30m pre\n  Kim invests $1m")
    == [2, 4]
}
