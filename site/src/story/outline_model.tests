// A slow model of which line goes with which, written from README.md's rules.
import ./script { Entry, Problem, read_script }

table Row         | text: Str {
  round           | "Seed at $8m pre"
  investor        | "Fund invests $2m"
  pool            | "Pool to 10%"
  grant           | "Kim gets 5 options"
  unreadable      | "Series A at $30m"
  preference      | "2x preference"
  bad_preference  | "11x preference"
  bad_investor    | "Lee invest $1m at $8m pre"
  commented_round | "# Series B at $90m pre"
  comment         | "# Series B at some point"
}

type Depth = Int where 0 <= it <= 2

// The lines that others can be under, or that can come between. A commented-out round is one of
// them, unless it's a second valuation for a round that has no lines yet. A preference that reads
// in full isn't, if it was left out.
fn lines_that_count(rows: [(Depth, Row)], faulty: [Int]) -> List<Int> {
  var lines = List<Int>()
  for line, (_, row) in rows {
    follows_a_round = lines.last() is some(last) and rows[last].1 == :round
    if row == :comment or (row == :commented_round and follows_a_round) { continue }
    if row == :preference and faulty.has(line) { continue }
    lines.push(line)
  }

  lines
}

// The lines that `line` is indented under, nearest first, of those that are a round, are a
// commented-out round or were left out. A round ends whatever is above it.
fn headings_of(rows: [(Depth, Row)], line: Int, faulty: [Int]) -> List<Int> {
  var headings = List<Int>(), least = rows[line].0
  for above in lines_that_count(rows[..line], faulty).reversed() {
    (depth, row) = rows[above]
    if depth < least and (row is :round | :commented_round or faulty.has(above)) {
      headings.push(above)
    }

    if row == :round { break }
    least = min(least, depth)
  }

  headings
}

// A mistyped investor reads as a round, unless they're under one, however that was typed.
fn as_read(typed: [(Depth, Row)], faulty: [Int]) -> List<(Depth, Row)> {
  var rows: List<(Depth, Row)> = typed
  for line, (depth, row) in typed {
    is_under_round = headings_of(rows, line, faulty)
      .any(above => rows[above].1 is :round | :commented_round | :unreadable)
    if row == :bad_investor and not is_under_round { rows[line] = (depth, :round) }
  }

  rows
}

// A preference doesn't keep its line, so it's taken to be the first that wasn't left out.
fn has_term(entry: Entry, line: Int, preferences: [Int]) -> Bool {
  :round(round) = entry.event else return false
  preference = preferences.first_where(it => it > entry.first_line)
  round.pool?.line == line
    or round.investments.any(it => it.line == line)
    or (round.preference is not none and preference == line)
}

test "however lines are indented, each goes with the one that it's under" (
  typed: [(Depth, Row); 20],
) {
  text = typed.map(((depth, row)) => "{"  ".repeat(depth)}{row.text}").join("\n")
  script = read_script(text)
  faulty = script.problems.map(problem => problem.line)
  rows = as_read(typed, faulty)
  preferences = List
    .filled_by(rows.size, line => line)
    .filter(line => rows[line].1 == :preference and not faulty.has(line))
  for line, (_, row) in rows {
    joined = script.entries.first_where(entry => has_term(entry, line, preferences))?.first_line
    is_event = script.entries.any(entry => entry.first_line == line)
    is_comment = row is :comment | :commented_round
    headings = headings_of(rows, line, faulty)
    heading = headings.first()
    expect is_event == (row == :round or (heading is none and row is :pool | :grant))
    expect faulty.has(line) == (not is_comment and not is_event and joined is none)
    expect joined is none or joined == heading
    if row == :investor and heading is some(above) and rows[above].1 == :round {
      expect joined == above
    }

    expect script.problems.has(Problem { line, fault: :mistake(:under_a_commented_round) })
      == (faulty.has(line) and headings.any(above => rows[above].1 == :commented_round))
  }
}
