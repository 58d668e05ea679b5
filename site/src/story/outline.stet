// Which lines are indented under which, as far as the notepad has been read.
import ./reading { Place }
import ./visible { visible_text }

// What a line turned out to be, which settles what happens to the lines that are indented under it.
pub type Role =
  // They're its own.
  | round
  // They're left out with it, so that they never join an earlier round.
  | commented_round
  | mistyped_round
  | left_out
  // They go with whatever it's under.
  | counted
  // They're read as if it weren't there. It reads in full, so it can't be a mistyped round.
  | stray_preference

// A line that later ones may be indented under.
type Heading { indent: Int, role: Role }

// A line with no indent, and the indented lines that follow it.
type Passage { first_line: Int, last_line: Int }

// `headings` has those that the next line could be under, with the nearest last.
pub type Outline {
  headings: List<Heading>,
  passages: List<Passage>,
  pub readonly ends_in_an_empty_round: Bool,
}

pub fn Outline.new() -> Outline {
  top = Passage { first_line: 0, last_line: 0 }
  Outline { headings: [], passages: [top], ends_in_an_empty_round: false }
}

pub fn Outline.add_line(edit self, line: Int, indent: Int, role: Role) {
  if indent == 0 { @begin_passage(line) } else { @passages[@passages.size - 1].last_line = line }
  @update_headings(indent, role)
}

// `margin` is what was typed before the "#". With none, the round still has a passage of its own.
pub fn Outline.add_commented_round(edit self, line: Int, margin: Str) {
  if margin.is_empty() { @begin_passage(line) }
  @update_headings(visible_text(margin).size, :commented_round)
}

fn Outline.begin_passage(edit self, line: Int) {
  @passages.push(Passage { first_line: line, last_line: line })
}

// A round ends every heading above it, and another line ends those that it isn't under.
fn Outline.update_headings(edit self, indent: Int, role: Role) {
  if role == :stray_preference { return }

  @headings.retain(heading => role != :round and heading.indent < indent)
  if role != :counted { @headings.push(Heading { indent, role }) }
  @ends_in_an_empty_round = role == :round
}

// These three are about the next line, if it has this indent.

pub fn Outline.place_at(self, indent: Int) -> Place {
  if @headings.any(it => it.indent < indent and it.role != :left_out) { return :under_round }
  if indent > 0 { :indented } else { :unindented }
}

pub fn Outline.nearest_heading(self, indent: Int) -> Role? {
  @headings.last_where(it => it.indent < indent)?.role
}

pub fn Outline.is_commented_out(self, indent: Int) -> Bool {
  @headings.any(it => it.indent < indent and it.role == :commented_round)
}

// The last line of the passage that `line` is in, or `line` itself if that's already past it.
pub fn Outline.end_of_passage(self, line: Int) -> Int {
  passage = @passages.last_where(it => it.first_line <= line) else return line
  max(line, passage.last_line)
}
