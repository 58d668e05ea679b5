import ../rules/dilution
import ../rules/leftover { leftovers_to_show }
import ./bands
import ./examples { Example }
import ./margin
import ./spreadsheet
import ./story_helpers { complaints, holders, last_table, listed, titles }

test "the first example's prices are the ones worked out by hand" {
  story = tell(Example.lumen.text)
  expect story.problems.is_empty()

  // The seed round's pool leaves $8.75m. Raj takes $250k, and Ana a tenth of it and of the pool's
  // first 500,000 shares, so 8.55m shares are worth $7.625m. The next pool leaves $28m for the
  // 13,214,754 shares outside it. The last round has $119m for 18,878,222 shares.
  prices = story.scenes.filter_map(scene => scene.outcome.closing?.price)
  expect prices == [891_812, 2_118_843, 6_303_559]
}

test "refused terms say what they promised, and the story goes on without them" {
  story = tell(Example.overpromised.text)
  expect titles(story) == ["Founding", "Ana invests", "Raj invests"]

  // The round leaves 45%, and Ana's cap takes two fifths of that. Raj's $1.8m is 36% of $5m.
  expect complaints(story) == [
    "8: These terms promise 100% of the company to early investors, which leaves nothing for anyone else.",
    "10: These terms promise 109% of the company: 40% to new investors, 15% to the pool, 54% to early investors.",
  ]
}

test "a round is refused whole, even if one of its lines promises everything by itself" {
  term = each("Pool to 99%", "Pool to 100%", "Big invests $2000b")
  story = tell("Maya has 8m shares\nSeed at $10m post\n  Fund invests $2m\n  {term}")
  expect titles(story) == ["Founding"]
  expect listed(story) == [2]
}

test "an early investment waits through a refused round, and a refused one never converts" {
  story = tell("""
    Maya has 9m shares
    Ana invests $500k at $5m cap
    Lee invests $900k at $1m cap
    Seed at $10m pre
      Fund invests $2m
      Kim invests $0.50
    Second try at $10m pre
      Fund invests $2m
    """)

  // Kim's line refuses the round only after Ana's and the fund's shares have been worked out.
  expect listed(story) == [3, 4]
  expect titles(story) == ["Founding", "Ana invests", "Second try"]
  expect holders(story.scenes[2]) == ["Maya 9000000", "Ana 1000000", "Fund 2000000"]
}

const cheap_conversion = """
  Maya has 1,000,000,000 shares
  Raj invests $100k at 20% discount
  Ana invests $5k at $50k cap
  Seed at $10m pre-money
    North invests $2m
  """

test "a conversion under the least price names its investor, and everyone still waits" {
  story = tell(cheap_conversion)
  expect complaints(story) == ["4: Ana’s terms would make a share cost less than $0.0001."]
  expect titles(story) == ["Founding", "Raj invests", "Ana invests"]
  expect story.scenes[2].outcome.company.waiting.map(it => it.investor) == ["Raj", "Ana"]
}

test "of several conversions under the least price, the first is named and not the cheapest" {
  story = tell(cheap_conversion.replace("Seed", "Abe invests $1k at $10k cap\nSeed"))
  expect complaints(story) == ["5: Ana’s terms would make a share cost less than $0.0001."]
}

test "nobody is named if the round's own price is too low" {
  story = tell(cheap_conversion.replace("$10m", "$200k"))
  expect complaints(story) == ["4: A share would cost less than $0.0001."]
}

test "a refused event above the founders doesn't make them dilute each other" {
  too_soon = each(
    "Pool to 10%",
    "Ana invests $1k at $1m cap",
    "Priya gets 5 options",
    "Seed at $1m pre\n  Fund invests $1k",
  )
  story = tell("{too_soon}\nMaya has 600 shares\nTom has 400 shares")
  expect listed(story) == [1]
  expect titles(story) == ["Founding"]
  expect story.scenes[0].table().issued == 1000
}

test "a founding that passes the limit loses only the line that takes it there" {
  story = tell("Maya has 8m shares\nTom has 600b shares\nAna has 600b shares\nRaj has 2m shares")
  expect complaints(story) == ["3: A company can have up to a trillion shares."]
  expect titles(story) == ["Founding"]
  expect holders(story.scenes[0]) == ["Maya 8000000", "Tom 600000000000", "Raj 2000000"]
  expect story.scenes[0].table().issued == 600_010_000_000
}

test "any other refused event between two founders ends the founding" {
  refused = each("Priya gets 5 options", "Seed at $1m pre", "Seed at $1m pre\n  Pool to 100%")
  story = tell("Maya has 600 shares\n{refused}\nTom has 400 shares")
  expect listed(story) == [2]
  expect titles(story) == ["Founding", "Shares for Tom"]
}

test "a line that's impossible by itself isn't an event, so the founding goes on" {
  impossible = each("Pool to 100%", "Ana invests $5m at $5m cap", "Ana has 2000b shares")
  story = tell("Maya has 600 shares\n{impossible}\nTom has 400 shares")
  expect listed(story) == [2]
  expect titles(story) == ["Founding"]
}

test "saying again what a founder or the pool has is left out, and the founding goes on" {
  story = tell("""
    Maya has 9m shares
    Option pool has 1m shares
    maya owns 9m shares
    Option pool has 2m shares
    Tom has 2m shares
    Tom gets 3m shares
    """)
  expect titles(story) == ["Founding"]
  expect holders(story.scenes[0]) == ["Maya 9000000", "Option pool 1000000", "Tom 5000000"]
  expect story.scenes[0].table().issued == 15_000_000
  expect complaints(story) == [
    "3: Maya already holds shares or options. Write “gets” to issue more.",
    "4: The pool already holds options. Write “gets” to issue more.",
  ]
}

test "shares that were bought are held, but money that's waiting isn't" {
  story = tell("""
    Maya has 8m shares
    Ana invests $100k at 20% discount
    Ana has 2m shares
    Seed at $10,125,000 pre-money
      North invests $2m
    North has 2m shares
    """)
  expect listed(story) == [6]
  expect titles(story) == ["Founding", "Ana invests", "Shares for Ana", "Seed"]
  expect story.scenes[3].outcome.company.price == 1_000_000
  expect holders(story.scenes[3]) == ["Maya 8000000", "Ana 2125000", "North 2000000"]
}

test "options are a holding, an emptied pool holds nothing, and “has” still grants options" {
  story = tell("""
    Pool has 10 options
    Priya has 4 options
    Priya has 6 options
    Priya has 10 shares
    Pool has 3 options
    """)
  expect listed(story) == [4]
  expect story.scenes.last().map(holders) == ["Option pool 3", "Priya 10"]
}

test "a line shows the last scene to have begun" {
  story = tell(Example.lumen.text)
  expect [0, 5, 7, 8, 11, 14, 15, 99].map(line => story.position_at(line))
    == [0, 0, 0, 1, 3, 3, 4, 6]
}

table Figure | text: Str {
  speck      | "0.000001"
  one        | "1"
  few        | "70"
  some_k     | "333k"
  usual      | "2m"
  large      | "9m"
  huge       | "40b"
  limit      | "1000b"
}

table Portion | text: Str {
  zero        | "0%"
  least       | "0.01%"
  usual       | "15%"
  most        | "99.99%"
}

type Name = maya | ana | fund

type Passage =
  | shares(Name, Figure)
  | more_shares(Name, Figure)
  | options(Name, Figure)
  | priced_options(Name, Figure, Figure)
  | pool(Portion)
  | capped(Name, Figure, Figure, Portion)
  | discounted(Name, Figure, Portion)
  | round(Figure, Bool, Name, Figure, Portion)

fn Passage.text(self) -> Text {
  match self {
    :shares(who, count) => "{who.name} has {count.text} shares"
    :more_shares(who, count) => "{who.name} gets {count.text} shares"
    :options(who, count) => "{who.name} gets {count.text} options"
    :priced_options(who, count, price) => "{who.name} gets {count.text} options at {price.text}"
    :pool(target) => "Pool to {target.text}"
    :capped(who, amount, cap, off) =>
      "{who.name} invests {amount.text} at {cap.text} cap or {off.text} discount"
    :discounted(who, amount, off) => "{who.name} invests {amount.text} at {off.text} discount"
    :round(worth, is_pre, who, amount, target) =>
      "Round at {worth.text} {if is_pre { "pre" } else { "post" }}\n"
        + "  {who.name} invests {amount.text}\n  Pool to {target.text}"
  }
}

test "a story of extreme figures is told or refused, and never overflows" (
  passages: List<Passage>,
) {
  story = tell("maya has 1m shares\n{passages.map(passage => passage.text()).join("\n")}")
  expect complaints(story).all(complaint => complaint.ends_with("."))
  for position in 1..story.scenes.size {
    scene = story.scenes[position]
    if scene.event is :grant(_) { continue }
    parts = dilution.divide(scene.outcome.issuance, :person("maya"))
    expect parts.sum(part => part.points) == -story.change_at(position, :person("maya"))
  }
}

test "a story of extreme figures can be charted, annotated and downloaded" (
  passages: List<Passage>,
) {
  story =
    tell("maya has {each("1", "1m")} shares\n{passages.map(passage => passage.text()).join("\n")}")
  notes = margin.margin_notes(story, "maya")
  expect story.scenes.all(scene => notes.has(scene.first_line))
  expect bands.stack(story, "maya").last()?.ceilings == story.scenes.map(_ => 100_00)
  expect spreadsheet.to_csv(story).lines().size
    == 1 + story.scenes.sum(scene => scene.table().holdings.size) + story.problems.size
}

test "a leftover can be nearly half of the largest amounts" {
  story = tell("Maya has 1 share\nSeed at $340b pre\n  Fund invests $660b")
  scene = story.scenes[1]
  :round(round) = scene.event else panic("the second moment is the round")
  expect scene.outcome.closing.map(closing => leftovers_to_show(closing, round).map(it => it.left))
    == [320_000_000_000_000_000]
}

test "erasing the lines that are left out changes no figure" (passages: List<Passage>) {
  // The second line ends the founding, which erasing a line could otherwise extend.
  text = "maya has 1m shares\nPool to 5%\n{passages.map(passage => passage.text()).join("\n")}"
  story = tell(text)
  var lines = text.lines().map(_ => "")
  for scene in story.scenes {
    for line in scene.first_line..=scene.last_line { lines[line] = text.lines()[line] }
  }

  for problem in story.problems { lines[problem.line] = "" }

  erased = tell(lines.join("\n"))
  expect erased.problems.is_empty()
  expect erased.scenes.map(scene => scene.outcome) == story.scenes.map(scene => scene.outcome)
}

type Passages = List<Passage> where it.size <= 8

test "a sale between any events pays out its price, and changes no other moment" (
  passages: Passages,
  price: Figure,
) {
  terms = each("0x preference", "10x senior participating preference", "9.99x senior preference")
  texts = passages.map(it => if it is :round(..) { "{it.text()}\n  {terms}" } else { it.text() })
  text = "maya has 1m shares\nPool to 5%\nSALE\n{texts.join("\nSALE\n")}\nSALE"
  story = tell(text.replace("SALE", "Sell for {price.text}"))
  others = story.scenes.filter(scene => scene.event is not :sale(_, _))
  expect others == tell(text.replace("SALE", "")).scenes

  for position, scene in story.scenes {
    proceeds = scene.outcome.proceeds else continue
    expect scene.outcome.company == story.scenes[position - 1].outcome.company
    expect proceeds.payouts.sum(it => it.cents) == proceeds.price
    expect proceeds.payouts.all(it => it.cents >= 0)
    expect proceeds.exercises().all(it => 0 <= it.cents <= proceeds.paid_to(it.name))
    expect proceeds.decisions().all(it => it.by_shares <= proceeds.price)
    expect proceeds.per_share() == 0 or proceeds.price > proceeds.preferences_in_cents()
  }

  notes = margin.margin_notes(story, "maya")
  expect story.scenes.all(scene => notes.has(scene.first_line))
  expect spreadsheet.to_csv(story).contains("Payout") == (price != :speck)
}

test "an exercise price changes no holding, drop or round's price" (
  passages: Passages,
  price: Figure,
) {
  texts = passages.map(it => "ana gets 70 optionsPRICE\n{it.text()}")
  text = "maya has 1m shares\nPool to 5%\n{texts.join("\n")}"
  (priced, free) =
    (tell(text.replace("PRICE", " at {price.text}")), tell(text.replace("PRICE", "")))
  expect priced.problems == free.problems
  expect priced.scenes.map(apart_from_grants) == free.scenes.map(apart_from_grants)
  expect margin.margin_notes(priced, "maya") == margin.margin_notes(free, "maya")
  expect spreadsheet.to_csv(priced) == spreadsheet.to_csv(free)
}

fn apart_from_grants(scene: Scene) -> Outcome {
  Outcome { ..scene.outcome, company: Company { ..scene.outcome.company, priced_grants: [] } }
}

test "whatever came before, only “gets” adds to a holding" (passages: Passages) {
  (name, holder) = each(("maya", Holder.person("maya")), ("ana", :person("ana")), ("Pool", :pool))
  verb = each("has", "holds", "owns", "gets")
  lines = "maya has 1m shares\n{passages.map(passage => passage.text()).join("\n")}".lines()
  before = last_table(tell(lines.join("\n")))
  story = tell("{lines.join("\n")}\n{name} {verb} 7 shares")

  held = before.held_by(holder)
  counts = (verb == "gets" or held == 0) and before.issued + 7 <= 1_000_000_000_000
  expect last_table(story).held_by(holder) == if counts { held + 7 } else { held }
  expect story.problems.any(problem => problem.line == lines.size) == not counts
}

type Billions = Int where 1 <= it <= 2_000

type Points = Int where 0 <= it <= 200

test "a founding keeps each line that fits with those kept before it" (sizes: [Billions; 8]) {
  var lines: List<Text> = ["Maya has 1b shares"]
  var kept: List<Int> = [1], refused = List<Int>(), total = 1
  for size in sizes {
    if total + size > 1_000 {
      refused.push(lines.size + 1)
    } else {
      kept.push(lines.size + 1)
      total += size
    }

    lines.push("Founder {lines.size} has {size}b shares")
  }

  story = tell(lines.join("\n"))
  expect listed(story) == refused
  expect story.scenes.map(scene => scene.outcome.issuance.issues.map(it => it.line + 1)) == [kept]
  expect story.scenes[0].table().issued == total * 1_000_000_000
}

// The proofs begin at the events, which can't hold a figure that's past a limit.
test "a round closes only if all that was typed under it leaves something over" (
  post: Billions,
  amount: Billions,
  pool: Points,
  is_reversed: Bool,
) {
  var terms = ["Fund invests $1b", "Big invests ${amount}b", "Pool to {pool}%"]
  if is_reversed { terms.reverse() }
  story = tell("Maya has 1m shares\nSeed at ${post}b post\n  {terms.join("\n  ")}")
  is_sound = post <= 1_000 and (1 + amount) * 100 + pool * post < post * 100
  expect story.scenes.size == if is_sound { 2 } else { 1 }
  expect story.problems.count(it => it.line == 1 and it.fault is :refused(_))
    == if is_sound { 0 } else { 1 }
}

test "any text can be told" (text: Text) {
  expect tell(text).problems.all(problem => problem.line < text.lines().size)
}
