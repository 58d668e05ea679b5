// Plays the notepad's events in order, and keeps the company as it was after each.
import ../rules/cap_table { CapTable, Holder }
import ../rules/company { Company, Outcome }
import ../rules/event { Event }
import ./figures { Currency, percent }
import ./script { Problem, read_script }

pub data Scene { first_line: Int, last_line: Int, event: Event, outcome: Outcome }

pub fn Scene.table(self) -> read CapTable { @outcome.company.table }

pub fn Scene.title(self) -> Text {
  match @event {
    :allot(_) if @outcome.issuance.before.issued == 0 => "Founding"
    :allot(allotments) => "Shares for {name_of(allotments[0].holder)}"
    :grant(name, _) => "Options for {name}"
    :top_up(target) => "Pool to {percent(target.percent)}"
    :early(investment) => "{investment.investor} invests"
    :round(round) => round.name
  }
}

pub fn name_of(holder: Holder) -> Text {
  if holder is :person(name) { name } else { "Option pool" }
}

pub data Story { currency: Currency, scenes: List<Scene>, problems: List<Problem> }

// An event that's refused is left out, and the story goes on without it.
pub fn tell(text: Str) -> Story {
  script = read_script(text)
  var story = Story { currency: script.currency, scenes: [], problems: script.problems }
  var company = Company {}
  for entry in script.entries {
    outcome = company.after(entry.event) catch refusal {
      story.problems.push(Problem { line: entry.first_line, fault: :refused(refusal) })
      continue
    }

    company = outcome.company
    story.scenes.push(Scene {
      first_line: entry.first_line,
      last_line: entry.last_line,
      event: entry.event,
      outcome,
    })
  }

  story.problems.sort_by(problem => problem.line)
  story
}

// The position of the scene that a cursor on `line` shows, which is the last to have begun by then.
pub fn Story.position_at(self, line: Int) -> Int {
  @scenes.find_last_where(scene => scene.first_line <= line) else 0
}

// Everyone who ever holds shares, in the order that they joined.
pub fn Story.people(self) -> List<Text> {
  last = @scenes.last() else return []
  last.table().holdings.keys().filter(holder => holder != :pool).map(holder => name_of(holder))
}

// How a holder's stake changed in a scene, in hundredths of a point.
pub fn Story.change_at(self, position: Int, holder: Holder) -> Int {
  before = if position == 0 { 0 } else { @scenes[position - 1].table().stake(holder) }
  @scenes[position].table().stake(holder) - before
}
