// Gathers the notepad's lines into events. A round's lines are those indented under it.
import ../rules/cap_table { Holder }
import ../rules/event {
  Allotment, EarlyInvestment, Event, FundingRound, Grant, Investment, PoolTarget,
}
import ../rules/refusal { Refusal }
import ../rules/units { cent }
import ./figures { Currency }
import ./mistake { Fault, Mistake }
import ./names { name_words }
import ./reading { Place, read_at }
import ./statement { Sentence, Statement }

// This is how the notepad's field draws a tab.
const tab_width = 4

const comment_marks = ascii_set("#")

pub data Entry { first_line: Int, last_line: Int, event: Event }

pub data Problem { key line: Int, fault: Fault }

// `commented_rounds` has the lines of the comments that leave out whatever is under them.
pub data Script {
  currency: Currency,
  entries: List<Entry> = [],
  problems: List<Problem> = [],
  commented_rounds: List<Int> = [],
}

// A line that later ones may be indented under. Unless it's a round, they're left out with it, so
// that they never join an earlier round.
type Heading { indent: Int, kind: HeadingKind, has_lines: Bool = false }
type HeadingKind = round | commented_round | mistyped_round | other

// `headings` has those that the line being read is under, with the nearest last. A round with
// an impossible term is in `refused_rounds`, by its first line.
type Reader {
  script: Script,
  headings: List<Heading> = [],
  refused_rounds: Set<Int> = Set(),
  spellings: Map<List<Text>, Text> = Map(),
}

pub fn read_script(text: Str) -> Script {
  typed = text.lines()
  lines = typed.map(line => visible_text(line))
  var reader = Reader { script: Script { currency: first_currency(lines) } }
  for line, words in lines {
    if words.is_blank() {
      reader.read_comment(line, typed[line])
    } else {
      reader.read_line(line, words)
    }
  }

  reader.script.entries.retain(entry => not reader.refused_rounds.has(entry.first_line))
  reader.script
}

// A line as it looks, without its comment. Text that's pasted from a document has tabs, spaces of
// other kinds and marks that can't be seen, none of which should make a new name or another indent.
pub fn visible_text(line: Str) -> Text {
  var text = ""
  for letter in line.cut('#').0.chars {
    if letter == '\t' {
      text.add(" ".repeat(tab_width - text.size % tab_width))
    } else if letter.is_space() {
      text.push(' ')
    } else if not is_layout_mark(letter) {
      text.push_char(letter)
    }
  }

  text
}

// These only say where a line may break, or which way it runs. Joiners stay, as names need them.
fn is_layout_mark(letter: Char) -> Bool {
  letter is '\u{ad}' | '\u{200b}' | '\u{2060}' | '\u{feff}'
    or letter is '\u{61c}' | '\u{200e}' | '\u{200f}' | '\u{202a}'..='\u{202e}'
      | '\u{2066}'..='\u{2069}'
}

// The first line that reads in just one currency settles it. Until there's one, the first sign
// does, so that a half-typed line isn't told to change its own.
fn first_currency(lines: [Text]) -> Currency {
  for line in lines {
    if line.is_blank() { continue }
    (place, sentence) = (place_under([], indent_of(line)), Sentence(line))
    if Currency.all.filter(it => reads_in(place, sentence, it)) is [only] { return only }
  }

  text = lines.join(" ")
  Currency.all.min_by(currency => text.find_bytes(" {currency.symbol}") else text.size)
    else :dollars
}

fn reads_in(place: Place, sentence: Sentence, currency: Currency) -> Bool {
  read_at(place, sentence, currency) is :statement(_)
    | :faulty(:refused(_))
    | :mistyped_round(:refused(_))
}

fn indent_of(text: Str) -> Int { text.size - text.trim_start().size }

fn place_under(headings: [Heading], indent: Int) -> Place {
  if headings.any(it => it.indent < indent and it.kind != :other) { return :under_round }
  if indent > 0 { :indented } else { :unindented }
}

// Looks for a round that's commented out. `typed` has nothing to see before its "#", if it has one.
fn Reader.read_comment(edit self, line: Int, typed: Str) {
  (margin, some(comment)) = typed.cut('#') else return

  // People keep a second valuation just under a round.
  if @headings.any(heading => heading.kind == :round and not heading.has_lines) { return }

  // One space goes with the "#", and any more are the line's own indent.
  text = visible_text(margin + comment.trim_start_chars(comment_marks).trim_prefix(" "))

  // A comment has no say in the story's currency, so it may be in any.
  (place, sentence) = (place_under(@headings, indent_of(text)), Sentence(text))
  if not Currency.all.any(it => read_at(place, sentence, it) is :statement(:round(_, _))) { return }

  indent = visible_text(margin).size
  @headings.retain(heading => heading.indent < indent)
  @headings.push(Heading { indent, kind: :commented_round })
  @script.commented_rounds.push(line)
}

fn Reader.read_line(edit self, line: Int, text: Str) {
  indent = indent_of(text)
  above = @headings
  @headings.retain(heading => heading.indent < indent)
  for edit heading in @headings { heading.has_lines = true }

  reading = read_at(place_under(@headings, indent), Sentence(text), @script.currency)
  fault: Fault = match reading {
    :faulty(found) | :mistyped_round(found) => found
    :statement(statement) => {
      @place(line, indent, statement)
      return
    } catch error {
      match error {
        Mistake(mistake) => :mistake(mistake)
        Refusal(refusal) => :refused(refusal)
      }
    }
  }

  is_commented_out = @headings.any(heading => heading.kind == :commented_round)
  @script.problems.push(Problem {
    line,
    fault: if is_commented_out { :mistake(:under_a_commented_round) } else { fault },
  })

  match reading {
    // A line that reads as a preference can't be a mistyped round, so the lines below are safe.
    :statement(:preference(_)) => @headings = above
    :mistyped_round(_) => @headings.push(Heading { indent, kind: :mistyped_round })
    else => @headings.push(Heading { indent, kind: :other })
  }
}

fn Reader.place(edit self, line: Int, indent: Int, statement: Statement) {
  if statement is :round(_, _) {
    @headings = [Heading { indent, kind: :round }]
    @add_event(line, statement)
  } else if @headings.last() is some(heading) {
    if heading.kind != :round { fail Mistake.under_a_left_out_line }

    @add_to_round(line, statement)
  } else {
    @add_event(line, statement)
  }
}

fn Reader.add_event(edit self, line: Int, statement: Statement) {
  event: Event = match statement {
    :shares(holder, verb, shares) =>
      return @add_allotment(Allotment { line, holder: @known_holder(holder), verb, shares })
    :options(name, options, price) => :grant(Grant { line, name: @spelling(name), options, price })
    :pool(percent) => :top_up(PoolTarget { line, percent })
    :early(name, terms) => :early(EarlyInvestment { line, investor: @spelling(name), terms })
    :round(name, valuation) => :round(FundingRound { name, valuation })
    :sale(price) => :sale("Sale for {@script.currency.amount(price * cent)}", price)
    :impossible_term(refusal) => fail refusal
    :invests(_, _) => fail Mistake.investment_outside_a_round
    :preference(_) => fail Mistake.preference_outside_a_round
  }

  @script.entries.push(Entry { first_line: line, last_line: line, event })
}

// The first run of allotments is the founding. Any event above it will be refused for want of
// shares, so it doesn't count.
fn Reader.add_allotment(edit self, allotment: Allotment) {
  line = allotment.line
  if edit @script.entries[..] is [.., last] and edit last.event is :founding(all) {
    all.push(allotment)
    last.last_line = line
    return
  }

  is_founded = @script.entries.any(entry => entry.event is :founding(_))
  event: Event = if is_founded { :allot(allotment) } else { :founding([allotment]) }
  @script.entries.push(Entry { first_line: line, last_line: line, event })
}

fn Reader.add_to_round(edit self, line: Int, statement: Statement) {
  last = @script.entries.size - 1
  :round(so_far) =
    @script.entries[last].event else panic("a round that's a heading is the last entry")
  var round = so_far
  match statement {
    :invests(name, amount) =>
      round.investments.push(Investment { line, investor: @spelling(name), amount })
    :pool(percent) if round.pool is none => round.pool = PoolTarget { line, percent }
    :pool(_) => fail Mistake.second_target
    :preference(terms) if round.preference is none => round.preference = terms
    :preference(_) => fail Mistake.second_preference
    :impossible_term(refusal) => @refuse_round(@script.entries[last].first_line, refusal)
    else => fail Mistake.not_for_a_round
  }

  @script.entries[last].event = :round(round)
  @script.entries[last].last_line = line
}

fn Reader.refuse_round(edit self, line: Int, refusal: Refusal) {
  if @refused_rounds.add(line) {
    @script.problems.push(Problem { line, fault: :refused(refusal) })
  }
}

// "maya," and "Maya" are one person, who goes by the first spelling.
fn Reader.spelling(edit self, name: Str) -> Text {
  @spellings.get_or_insert(name_words(name), name)
}

fn Reader.known_holder(edit self, holder: Holder) -> Holder {
  if holder is :person(name) { :person(@spelling(name)) } else { :pool }
}
