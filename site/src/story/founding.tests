// Which lines make up the founding, and when a line adds to a holding.
import ./story { tell }
import ./story_helpers { Billions, complaints, founding, holders, listed, seed, spans, titles }

test "the starting shares are one event, and later shares are each their own" {
  later = "Kim gets 5 shares\nLee gets 5 shares"
  expect spans(founding + seed + later) == [(1, 2), (3, 4), (5, 5), (6, 6)]
}

test "a refused event above the founders doesn't make them dilute each other" {
  too_soon = each(
    "Pool to 10%",
    "Ana invests $1k at $1m cap",
    "Priya gets 5 options",
    "Seed at $1m pre\n  Fund invests $1k",
  )
  story = tell("{too_soon}\nMaya has 600 shares\nTom has 400 shares")
  expect listed(story) == [1]
  expect titles(story) == ["Founding"]
  expect story.scenes[0].table().issued == 1000
}

test "a founding that passes the limit loses only the line that takes it there" {
  story = tell("Maya has 8m shares\nTom has 600b shares\nAna has 600b shares\nRaj has 2m shares")
  expect complaints(story) == ["3: A company can have up to a trillion shares."]
  expect titles(story) == ["Founding"]
  expect holders(story.scenes[0]) == ["Maya 8000000", "Tom 600000000000", "Raj 2000000"]
  expect story.scenes[0].table().issued == 600_010_000_000
}

test "any other refused event between two founders ends the founding" {
  refused = each("Priya gets 5 options", "Seed at $1m pre", "Seed at $1m pre\n  Pool to 100%")
  story = tell("Maya has 600 shares\n{refused}\nTom has 400 shares")
  expect listed(story) == [2]
  expect titles(story) == ["Founding", "Shares for Tom"]
}

test "a line that's impossible by itself isn't an event, so the founding goes on" {
  impossible = each("Pool to 100%", "Ana invests $5m at $5m cap", "Ana has 2000b shares")
  story = tell("Maya has 600 shares\n{impossible}\nTom has 400 shares")
  expect listed(story) == [2]
  expect titles(story) == ["Founding"]
}

test "a founding keeps each line that fits with those kept before it" (sizes: [Billions; 8]) {
  var lines: List<Text> = ["Maya has 1b shares"]
  var kept: List<Int> = [1], refused = List<Int>(), total = 1
  for size in sizes {
    if total + size > 1_000 {
      refused.push(lines.size + 1)
    } else {
      kept.push(lines.size + 1)
      total += size
    }

    lines.push("Founder {lines.size} has {size}b shares")
  }

  story = tell(lines.join("\n"))
  expect listed(story) == refused
  expect story.scenes.map(scene => scene.outcome.issuance.issues.map(it => it.line + 1)) == [kept]
  expect story.scenes[0].table().issued == total * 1_000_000_000
}

test "saying again what a founder or the pool has is left out, and the founding goes on" {
  story = tell("""
    Maya has 9m shares
    Option pool has 1m shares
    maya owns 9m shares
    Option pool has 2m shares
    Tom has 2m shares
    Tom gets 3m shares
    """)
  expect titles(story) == ["Founding"]
  expect holders(story.scenes[0]) == ["Maya 9000000", "Option pool 1000000", "Tom 5000000"]
  expect story.scenes[0].table().issued == 15_000_000
  expect complaints(story) == [
    "3: Maya already holds shares or options. Write “gets” to issue more.",
    "4: The pool already holds options. Write “gets” to issue more.",
  ]
}

test "shares that were bought are held, but money that's waiting isn't" {
  story = tell("""
    Maya has 8m shares
    Ana invests $100k at 20% discount
    Ana has 2m shares
    Seed at $10,125,000 pre-money
      North invests $2m
    North has 2m shares
    """)
  expect listed(story) == [6]
  expect titles(story) == ["Founding", "Ana invests", "Shares for Ana", "Seed"]
  expect story.scenes[3].outcome.company.price == 1_000_000
  expect holders(story.scenes[3]) == ["Maya 8000000", "Ana 2125000", "North 2000000"]
}

test "options are a holding, an emptied pool holds nothing, and “has” still grants options" {
  story = tell("""
    Pool has 10 options
    Priya has 4 options
    Priya has 6 options
    Priya has 10 shares
    Pool has 3 options
    """)
  expect listed(story) == [4]
  expect story.scenes.last().map(holders) == ["Option pool 3", "Priya 10"]
}
