// Stories and questions that several files of tests share. Lines count from 1, as on the page.
import ../rules/cap_table { CapTable }
import ./figures { Currency }
import ./reading { read_at }
import ./script { read_script }
import ./statement { Sentence, Statement }
import ./story { Scene, Story, name_of }
import ./wording { explain }

// A share costs $1, so Maya has 80% and North 20%.
pub const maya_and_north = "Maya has 8m shares\nSeed at $8m pre-money\n  North invests $2m"

pub const three_grants = """
  Maya has 8m shares
  Option pool has 3m shares
  Priya gets 1m options at $0.10
  Priya gets 500k options at $1
  Lee gets 500k options
  """

// These are two lines each, to begin a text with.
pub const founding = "Maya has 600 shares\nTom has 400 shares\n"
pub const seed = "Seed at $8m pre\n  Fund invests $2m\n"

// A line by itself, as the notepad reads it.
pub fn line(text: Str, currency: Currency = :dollars) -> Statement {
  match read_at(:unindented, Sentence(text), currency) {
    :statement(statement) => statement
    :faulty(fault) | :mistyped_round(fault) => match fault {
      :mistake(mistake) => fail mistake
      :refused(refusal) => fail refusal
    }
  }
}

// These three only read a text, so it needn't make sense as a story.

// The first and last line of each event.
pub fn spans(text: Str) -> List<(Int, Int)> {
  read_script(text).entries.map(entry => (entry.first_line + 1, entry.last_line + 1))
}

pub fn left_out(text: Str) -> List<Int> { read_script(text).problems.map(it => it.line + 1) }

pub fn advice(text: Str) -> List<Text> {
  script = read_script(text)
  mistakes = script.problems.filter(it => it.fault is :mistake(_))
  mistakes.map(it => explain(it.fault, script.currency))
}

// The rest are about a story that's been told, which also lists the events that it refused.

pub fn listed(story: Story) -> List<Int> { story.problems.map(it => it.line + 1) }

pub fn complaints(story: Story) -> List<Text> {
  story.problems.map(it => "{it.line + 1}: {explain(it.fault, story.currency)}")
}

pub fn titles(story: Story) -> List<Text> { story.scenes.map(scene => scene.title(story.currency)) }

pub fn holders(scene: Scene) -> List<Text> {
  scene.table().holdings.map((holder, shares) => "{name_of(holder)} {shares}")
}

pub fn last_table(story: Story) -> CapTable { story.scenes.last()?.table() else CapTable() }

// Each holder's cents in the sale that ends the story.
pub fn last_payouts(story: Story) -> List<(Text, Int)> {
  proceeds = story.scenes.last()?.outcome.proceeds else panic("the last moment is a sale")
  proceeds.payouts.map(it => (it.holder, it.cents))
}

pub table Word   | text: Str {
  year           | "2027"
  ordinal        | "2nd"
  multiple       | "2x"
  large_multiple | "11x"
  apex           | "Apex"
  series         | "Series A"
  senior         | "senior"
  participating  | "participating"
  preferred      | "Preferred"
  preference     | "preference"
  at             | "at"
  amount         | "$40m"
  pre_money      | "pre-money"
  misspelled     | "premoney"
  verb           | "invests"
}

pub fn phrase(words: [Word?]) -> Text { words.filter_map(it => it).map(it => it.text).join(" ") }

pub type Billions = Int where 1 <= it <= 2_000
