// What must be true of any story, tried on generated ones with extreme figures.
import ../rules/cap_table { Holder }
import ../rules/company { Company, Outcome }
import ../rules/dilution
import ./bands
import ./margin
import ./spreadsheet
import ./story { Scene, tell }
import ./story_helpers { complaints, last_table }

table Figure | text: Str {
  speck      | "0.000001"
  one        | "1"
  few        | "70"
  some_k     | "333k"
  usual      | "2m"
  large      | "9m"
  huge       | "40b"
  limit      | "1000b"
}

table Portion | text: Str {
  zero        | "0%"
  least       | "0.01%"
  usual       | "15%"
  most        | "99.99%"
}

type Name = maya | ana | fund

type Passage =
  | shares(Name, Figure)
  | more_shares(Name, Figure)
  | options(Name, Figure)
  | priced_options(Name, Figure, Figure)
  | pool(Portion)
  | capped(Name, Figure, Figure, Portion)
  | discounted(Name, Figure, Portion)
  | round(Figure, Bool, Name, Figure, Portion)

fn Passage.text(self) -> Text {
  match self {
    :shares(who, count) => "{who.name} has {count.text} shares"
    :more_shares(who, count) => "{who.name} gets {count.text} shares"
    :options(who, count) => "{who.name} gets {count.text} options"
    :priced_options(who, count, price) => "{who.name} gets {count.text} options at {price.text}"
    :pool(target) => "Pool to {target.text}"
    :capped(who, amount, cap, off) =>
      "{who.name} invests {amount.text} at {cap.text} cap or {off.text} discount"
    :discounted(who, amount, off) => "{who.name} invests {amount.text} at {off.text} discount"
    :round(worth, is_pre, who, amount, target) =>
      "Round at {worth.text} {if is_pre { "pre" } else { "post" }}\n"
        + "  {who.name} invests {amount.text}\n  Pool to {target.text}"
  }
}

type Passages = List<Passage> where it.size <= 8

test "a story of extreme figures is told or refused, and never overflows" (
  passages: List<Passage>,
) {
  story = tell("maya has 1m shares\n{passages.map(passage => passage.text()).join("\n")}")
  expect complaints(story).all(complaint => complaint.ends_with("."))
  for position in 1..story.scenes.size {
    scene = story.scenes[position]
    if scene.event is :grant(_) { continue }
    parts = dilution.divide(scene.outcome.issuance, :person("maya"))
    expect parts.sum(part => part.points) == -story.change_at(position, :person("maya"))
  }
}

test "a story of extreme figures can be charted, annotated and downloaded" (
  passages: List<Passage>,
) {
  story =
    tell("maya has {each("1", "1m")} shares\n{passages.map(passage => passage.text()).join("\n")}")
  notes = margin.margin_notes(story, "maya")
  expect story.scenes.all(scene => notes.has(scene.first_line))
  expect bands.stack(story, "maya").last()?.ceilings == story.scenes.map(_ => 100_00)
  expect spreadsheet.to_csv(story).lines().size
    == 1 + story.scenes.sum(scene => scene.table().holdings.size) + story.problems.size
}

test "erasing the lines that are left out changes no figure" (passages: List<Passage>) {
  // The second line ends the founding, which erasing a line could otherwise extend.
  text = "maya has 1m shares\nPool to 5%\n{passages.map(passage => passage.text()).join("\n")}"
  story = tell(text)
  var lines = text.lines().map(_ => "")
  for scene in story.scenes {
    for line in scene.first_line..=scene.last_line { lines[line] = text.lines()[line] }
  }

  for problem in story.problems { lines[problem.line] = "" }

  erased = tell(lines.join("\n"))
  expect erased.problems.is_empty()
  expect erased.scenes.map(scene => scene.outcome) == story.scenes.map(scene => scene.outcome)
}

test "a sale between any events pays out its price, and changes no other moment" (
  passages: Passages,
  price: Figure,
) {
  terms = each("0x preference", "10x senior participating preference", "9.99x senior preference")
  texts = passages.map(it => if it is :round(..) { "{it.text()}\n  {terms}" } else { it.text() })
  text = "maya has 1m shares\nPool to 5%\nSALE\n{texts.join("\nSALE\n")}\nSALE"
  story = tell(text.replace("SALE", "Sell for {price.text}"))
  others = story.scenes.filter(scene => scene.event is not :sale(_))
  expect others == tell(text.replace("SALE", "")).scenes

  for position, scene in story.scenes {
    proceeds = scene.outcome.proceeds else continue
    expect scene.outcome.company == story.scenes[position - 1].outcome.company
    expect proceeds.payouts.sum(it => it.cents) == proceeds.price
    expect proceeds.payouts.all(it => it.cents >= 0)
    expect proceeds.exercises().all(it => 0 <= it.cents <= proceeds.paid_to(it.name))
    expect proceeds.decisions().all(it => it.by_shares <= proceeds.price)
    expect proceeds.per_share() == 0 or proceeds.price > proceeds.preferences_in_cents()
  }

  notes = margin.margin_notes(story, "maya")
  expect story.scenes.all(scene => notes.has(scene.first_line))
  expect spreadsheet.to_csv(story).contains("Payout") == (price != :speck)
}

test "an exercise price changes no holding, drop or round's price" (
  passages: Passages,
  price: Figure,
) {
  texts = passages.map(it => "ana gets 70 optionsPRICE\n{it.text()}")
  text = "maya has 1m shares\nPool to 5%\n{texts.join("\n")}"
  (priced, free) =
    (tell(text.replace("PRICE", " at {price.text}")), tell(text.replace("PRICE", "")))
  expect priced.problems == free.problems
  expect priced.scenes.map(apart_from_grants) == free.scenes.map(apart_from_grants)
  expect margin.margin_notes(priced, "maya") == margin.margin_notes(free, "maya")
  expect spreadsheet.to_csv(priced) == spreadsheet.to_csv(free)
}

fn apart_from_grants(scene: Scene) -> Outcome {
  Outcome { ..scene.outcome, company: Company { ..scene.outcome.company, priced_grants: [] } }
}

test "whatever came before, only “gets” adds to a holding" (passages: Passages) {
  (name, holder) = each(("maya", Holder.person("maya")), ("ana", :person("ana")), ("Pool", :pool))
  verb = each("has", "holds", "owns", "gets")
  lines = "maya has 1m shares\n{passages.map(passage => passage.text()).join("\n")}".lines()
  before = last_table(tell(lines.join("\n")))
  story = tell("{lines.join("\n")}\n{name} {verb} 7 shares")

  held = before.held_by(holder)
  counts = (verb == "gets" or held == 0) and before.issued + 7 <= 1_000_000_000_000
  expect last_table(story).held_by(holder) == if counts { held + 7 } else { held }
  expect story.problems.any(problem => problem.line == lines.size) == not counts
}

test "any text can be told" (text: Text) {
  expect tell(text).problems.all(problem => problem.line < text.lines().size)
}
