// Gathers the notepad's lines into events. A round's lines are those indented under it.
import unicode
import ../rules/cap_table { Holder }
import ../rules/event { Allotment, EarlyInvestment, Event, FundingRound, Investment, PoolTarget }
import ../rules/refusal { Refusal }
import ./figures { Currency }
import ./statement { Mistake, Statement, read_statement }

pub data Entry { first_line: Int, last_line: Int, event: Event }

pub type Fault = mistake(advice: Text) | refused(Refusal)
pub data Problem { key line: Int, fault: Fault }

pub data Script { currency: Currency, entries: List<Entry> = [], problems: List<Problem> = [] }

// The line that later ones may be indented under. If it couldn't be read, they're left out with it,
// so that they never join an earlier round.
type Heading { indent: Int, is_readable: Bool }

type Reader { script: Script, heading: Heading? = none, spellings: Map<Text, Text> = Map() }

pub fn read_script(text: Str) -> Script {
  lines = text.lines().map(line => without_comment(line))
  var reader = Reader { script: Script { currency: first_currency(lines.join(" ")) } }
  for line, words in lines {
    if not words.is_blank() { reader.read_line(line, words) }
  }

  reader.script
}

// Text that's pasted from a document often has no-break spaces, so those become plain ones too.
pub fn without_comment(line: Str) -> Text { line.cut('#').0.replace("\u{a0}", " ") }

fn first_currency(text: Str) -> Currency {
  Currency.all.min_by(currency => text.find_bytes(currency.symbol) else text.size) else :dollars
}

fn Reader.read_line(edit self, line: Int, text: Str) {
  indent = text.size - text.trim_start().size
  is_nested = @heading is some(heading) and indent > heading.indent
  statement = read_statement(text, @script.currency) catch error {
    @script.problems.push(Problem {
      line,
      fault: match error {
        Mistake(mistake) => :mistake(mistake.advice)
        Refusal(refusal) => :refused(refusal)
      },
    })

    if not is_nested { @heading = Heading { indent, is_readable: false } }
    return
  }

  if statement is :round(_, _) {
    @heading = Heading { indent, is_readable: true }
    @add_event(line, statement)
  } else if not is_nested {
    @heading = none
    @add_event(line, statement)
  } else if @heading?.is_readable == true {
    @add_to_round(line, statement)
  } else {
    @advise(line, "This is indented under a line that was left out.")
  }
}

fn Reader.add_event(edit self, line: Int, statement: Statement) {
  event: Event = match statement {
    :shares(holder, shares) => :allot([Allotment { line, holder: @known_holder(holder), shares }])
    :options(name, count) => :grant(@spelling(name), count)
    :pool(percent) => :top_up(PoolTarget { line, percent })
    :early(name, terms) => :early(EarlyInvestment { line, investor: @spelling(name), terms })
    :round(name, valuation) => :round(FundingRound { name, valuation })
    :invests(_, _) => {
      @advise(
        line,
        "Indent this under a round, or give it a cap or a discount so that it converts.",
      )
      return
    }
  }

  // The starting shares are one event, since the founders don't dilute each other. Any event above
  // them will be refused for want of shares, so it doesn't count.
  founding = @script.entries.find_where(entry => entry.event is :allot(_)) else 0
  if edit @script.entries[founding..] is [first]
      and edit first.event is :allot(all)
      and event is :allot(more) {
    all.extend(more)
    first.last_line = line
  } else {
    @script.entries.push(Entry { first_line: line, last_line: line, event })
  }
}

fn Reader.add_to_round(edit self, line: Int, statement: Statement) {
  last = @script.entries.size - 1
  :round(so_far) = @script.entries[last].event else panic("a readable heading is a round")
  var round = so_far
  match statement {
    :invests(name, amount) =>
      round.investments.push(Investment { line, investor: @spelling(name), amount })
    :pool(percent) if round.pool is none => round.pool = PoolTarget { line, percent }
    :pool(_) => @advise(line, "This round already has a target for the pool.")
    else => @advise(
      line,
      "A round has only new money and a pool. Put this before or after it, with no indent.",
    )
  }

  @script.entries[last].event = :round(round)
  @script.entries[last].last_line = line
}

fn Reader.advise(edit self, line: Int, advice: Str) {
  @script.problems.push(Problem { line, fault: :mistake(advice) })
}

// "maya" and "Maya" are one person, who goes by the first spelling.
fn Reader.spelling(edit self, name: Str) -> Text {
  @spellings.get_or_insert(unicode.name_key(name), name)
}

fn Reader.known_holder(edit self, holder: Holder) -> Holder {
  if holder is :person(name) { :person(@spelling(name)) } else { :pool }
}
