// Gathers the notepad's lines into events. A round's lines are those indented under it.
import ../rules/cap_table { Holder }
import ../rules/event {
  Allotment, EarlyInvestment, Event, FundingRound, Grant, Investment, PoolTarget,
}
import ../rules/refusal { Refusal }
import ./figures { Currency }
import ./mistake { Fault }
import ./names { name_words }
import ./outline { Outline, Role }
import ./reading { Place, read_at }
import ./statement { Sentence, Statement }
import ./visible { indent_of, visible_text }

const comment_marks = ascii_set("#")

pub data Entry { first_line: Int, last_line: Int, event: Event }

pub data Problem { key line: Int, fault: Fault }

pub data Script { currency: Currency, entries: List<Entry> = [], problems: List<Problem> = [] }

// A round with an impossible term is in `refused_rounds`, by its first line.
type Reader {
  script: Script,
  outline: Outline = Outline(),
  refused_rounds: Set<Int> = Set(),
  spellings: Map<List<Text>, Text> = Map(),
}

pub fn read_script(text: Str) -> Script { read_all(text).script }

// The last line that belongs with `line`, by being in the same event or by being indented below it.
pub fn last_line_with(text: Str, line: Int) -> Int {
  reader = read_all(text)
  last = reader.script.entries.first_where(it => it.first_line <= line <= it.last_line)?.last_line
  reader.outline.end_of_passage(last else line)
}

fn read_all(text: Str) -> Reader {
  typed = text.lines()
  lines = typed.map(line => visible_text(line))
  var reader = Reader { script: Script { currency: first_currency(lines) } }
  for line, words in lines {
    if words.is_blank() {
      reader.read_comment(line, typed[line])
    } else {
      reader.read_line(line, words)
    }
  }

  reader.script.entries.retain(entry => not reader.refused_rounds.has(entry.first_line))
  reader
}

// The first line that reads in just one currency settles it. Until there's one, the first sign
// does, so that a half-typed line isn't told to change its own.
fn first_currency(lines: [Text]) -> Currency {
  // Which lines are rounds depends on the currency, so none is under a round yet.
  outline = Outline()
  for line in lines {
    if line.is_blank() { continue }
    (place, sentence) = (outline.place_at(indent_of(line)), Sentence(line))
    if Currency.all.filter(it => reads_in(place, sentence, it)) is [only] { return only }
  }

  text = lines.join(" ")
  Currency.all.min_by(currency => text.find_bytes(" {currency.symbol}") else text.size)
    else :dollars
}

fn reads_in(place: Place, sentence: Sentence, currency: Currency) -> Bool {
  read_at(place, sentence, currency) is :statement(_)
    | :faulty(:refused(_))
    | :mistyped_round(:refused(_))
}

// Looks for a round that's commented out. `typed` has nothing to see before its "#", if it has one.
fn Reader.read_comment(edit self, line: Int, typed: Str) {
  (margin, some(comment)) = typed.cut('#') else return

  // People keep a second valuation just under a round.
  if @outline.ends_in_an_empty_round { return }

  // One space goes with the "#", and any more are the line's own indent.
  text = visible_text(margin + comment.trim_start_chars(comment_marks).trim_prefix(" "))

  // A comment has no say in the story's currency, so it may be in any.
  (place, sentence) = (@outline.place_at(indent_of(text)), Sentence(text))
  if Currency.all.any(it => read_at(place, sentence, it) is :statement(:round(_, _))) {
    @outline.add_commented_round(line, margin)
  }
}

fn Reader.read_line(edit self, line: Int, text: Str) {
  indent = indent_of(text)
  (role, fault) = match read_at(@outline.place_at(indent), Sentence(text), @script.currency) {
    :statement(statement) => @add_statement(line, indent, statement)
    :mistyped_round(fault) => (Role.mistyped_round, some(fault))
    :faulty(fault) => (Role.left_out, some(fault))
  }

  if fault is some(own) {
    is_commented_out = @outline.is_commented_out(indent)
    @script.problems.push(Problem {
      line,
      fault: if is_commented_out { :mistake(:under_a_commented_round) } else { own },
    })
  }

  @outline.add_line(line, indent, role)
}

// Returns what the line turned out to be, and why it was left out if it was.
fn Reader.add_statement(edit self, line: Int, indent: Int, statement: Statement) -> (Role, Fault?) {
  // A round starts a round whatever it's indented under.
  is_round = statement is :round(_, _)
  heading = if is_round { none } else { @outline.nearest_heading(indent) }
  match heading {
    none => @add_event(line, statement)
    some(:round) => @add_to_round(line, statement)
    some(_) => fail Fault.mistake(:under_a_left_out_line)
  } catch fault {
    return (if statement is :preference(_) { :stray_preference } else { :left_out }, fault)
  }

  (if is_round { :round } else { :counted }, none)
}

fn Reader.add_event(edit self, line: Int, statement: Statement) {
  event: Event = match statement {
    :shares(holder, verb, shares) =>
      return @add_allotment(Allotment { line, holder: @known_holder(holder), verb, shares })
    :options(name, options, price) => :grant(Grant { line, name: @spelling(name), options, price })
    :pool(percent) => :top_up(PoolTarget { line, percent })
    :early(name, terms) => :early(EarlyInvestment { line, investor: @spelling(name), terms })
    :round(name, valuation) => :round(FundingRound { name, valuation })
    :sale(price) => :sale(price)
    :impossible_term(refusal) => fail Fault.refused(refusal)
    :invests(_, _) => fail Fault.mistake(:investment_outside_a_round)
    :preference(_) => fail Fault.mistake(:preference_outside_a_round)
  }

  @script.entries.push(Entry { first_line: line, last_line: line, event })
}

// The first run of allotments is the founding. Any event above it will be refused for want of
// shares, so it doesn't count.
fn Reader.add_allotment(edit self, allotment: Allotment) {
  line = allotment.line
  if edit @script.entries[..] is [.., last] and edit last.event is :founding(all) {
    all.push(allotment)
    last.last_line = line
    return
  }

  is_founded = @script.entries.any(entry => entry.event is :founding(_))
  event: Event = if is_founded { :allot(allotment) } else { :founding([allotment]) }
  @script.entries.push(Entry { first_line: line, last_line: line, event })
}

fn Reader.add_to_round(edit self, line: Int, statement: Statement) {
  last = @script.entries.size - 1
  :round(so_far) =
    @script.entries[last].event else panic("a round that's a heading is the last entry")
  var round = so_far
  match statement {
    :invests(name, amount) =>
      round.investments.push(Investment { line, investor: @spelling(name), amount })
    :pool(percent) if round.pool is none => round.pool = PoolTarget { line, percent }
    :pool(_) => fail Fault.mistake(:second_target)
    :preference(terms) if round.preference is none => round.preference = terms
    :preference(_) => fail Fault.mistake(:second_preference)
    :impossible_term(refusal) => @refuse_round(@script.entries[last].first_line, refusal)
    else => fail Fault.mistake(:not_for_a_round)
  }

  @script.entries[last].event = :round(round)
  @script.entries[last].last_line = line
}

fn Reader.refuse_round(edit self, line: Int, refusal: Refusal) {
  if @refused_rounds.add(line) {
    @script.problems.push(Problem { line, fault: :refused(refusal) })
  }
}

// "maya," and "Maya" are one person, who goes by the first spelling.
fn Reader.spelling(edit self, name: Str) -> Text {
  @spellings.get_or_insert(name_words(name), name)
}

fn Reader.known_holder(edit self, holder: Holder) -> Holder {
  if holder is :person(name) { :person(@spelling(name)) } else { :pool }
}
