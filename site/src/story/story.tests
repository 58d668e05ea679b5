import ../rules/leftover { leftovers_to_show }
import ./examples { Example }
import ./story_helpers { Billions, complaints, holders, listed, titles }

test "the first example's prices are the ones worked out by hand" {
  story = tell(Example.lumen.text)
  expect story.problems.is_empty()

  // The seed round's pool leaves $8.75m. Raj takes $250k, and Ana a tenth of it and of the pool's
  // first 500,000 shares, so 8.55m shares are worth $7.625m. The next pool leaves $28m for the
  // 13,214,754 shares outside it. The last round has $119m for 18,878,222 shares.
  prices = story.scenes.filter_map(scene => scene.outcome.closing?.price)
  expect prices == [891_812, 2_118_843, 6_303_559]
}

test "refused terms say what they promised, and the story goes on without them" {
  story = tell(Example.overpromised.text)
  expect titles(story) == ["Founding", "Ana invests", "Raj invests"]

  // The round leaves 45%, and Ana's cap takes two fifths of that. Raj's $1.8m is 36% of $5m.
  expect complaints(story) == [
    "8: These terms promise 100% of the company to early investors, which leaves nothing for anyone else.",
    "10: These terms promise 109% of the company: 40% to new investors, 15% to the pool, 54% to early investors.",
  ]
}

test "a round is refused whole, even if one of its lines promises everything by itself" {
  term = each("Pool to 99%", "Pool to 100%", "Big invests $2000b")
  story = tell("Maya has 8m shares\nSeed at $10m post\n  Fund invests $2m\n  {term}")
  expect titles(story) == ["Founding"]
  expect listed(story) == [2]
}

test "an early investment waits through a refused round, and a refused one never converts" {
  story = tell("""
    Maya has 9m shares
    Ana invests $500k at $5m cap
    Lee invests $900k at $1m cap
    Seed at $10m pre
      Fund invests $2m
      Kim invests $0.50
    Second try at $10m pre
      Fund invests $2m
    """)

  // Kim's line refuses the round only after Ana's and the fund's shares have been worked out.
  expect listed(story) == [3, 4]
  expect titles(story) == ["Founding", "Ana invests", "Second try"]
  expect holders(story.scenes[2]) == ["Maya 9000000", "Ana 1000000", "Fund 2000000"]
}

const cheap_conversion = """
  Maya has 1,000,000,000 shares
  Raj invests $100k at 20% discount
  Ana invests $5k at $50k cap
  Seed at $10m pre-money
    North invests $2m
  """

test "a conversion under the least price names its investor, and everyone still waits" {
  story = tell(cheap_conversion)
  expect complaints(story) == ["4: Ana’s terms would make a share cost less than $0.0001."]
  expect titles(story) == ["Founding", "Raj invests", "Ana invests"]
  expect story.scenes[2].outcome.company.waiting.map(it => it.investor) == ["Raj", "Ana"]
}

test "of several conversions under the least price, the first is named and not the cheapest" {
  story = tell(cheap_conversion.replace("Seed", "Abe invests $1k at $10k cap\nSeed"))
  expect complaints(story) == ["5: Ana’s terms would make a share cost less than $0.0001."]
}

test "nobody is named if the round's own price is too low" {
  story = tell(cheap_conversion.replace("$10m", "$200k"))
  expect complaints(story) == ["4: A share would cost less than $0.0001."]
}

test "a line shows the last scene to have begun" {
  story = tell(Example.lumen.text)
  expect [0, 5, 7, 8, 11, 14, 15, 99].map(line => story.position_at(line))
    == [0, 0, 0, 1, 3, 3, 4, 6]
}

test "a leftover can be nearly half of the largest amounts" {
  story = tell("Maya has 1 share\nSeed at $340b pre\n  Fund invests $660b")
  scene = story.scenes[1]
  :round(round) = scene.event else panic("the second moment is the round")
  expect scene.outcome.closing.map(closing => leftovers_to_show(closing, round).map(it => it.left))
    == [320_000_000_000_000_000]
}

type Points = Int where 0 <= it <= 200

// The proofs begin at the events, which can't hold a figure that's past a limit.
test "a round closes only if all that was typed under it leaves something over" (
  post: Billions,
  amount: Billions,
  pool: Points,
  is_reversed: Bool,
) {
  var terms = ["Fund invests $1b", "Big invests ${amount}b", "Pool to {pool}%"]
  if is_reversed { terms.reverse() }
  story = tell("Maya has 1m shares\nSeed at ${post}b post\n  {terms.join("\n  ")}")
  is_sound = post <= 1_000 and (1 + amount) * 100 + pool * post < post * 100
  expect story.scenes.size == if is_sound { 2 } else { 1 }
  expect story.problems.count(it => it.line == 1 and it.fault is :refused(_))
    == if is_sound { 0 } else { 1 }
}
