// Plays the notepad's events in order, and keeps the company as it was after each.
import ../rules/cap_table { CapTable, Holder }
import ../rules/company { Company, Outcome }
import ../rules/event { Event }
import ../rules/units { cent }
import ./figures { Currency, percent }
import ./script { Entry, Problem, read_script }

pub data Scene { first_line: Int, last_line: Int, event: Event, outcome: Outcome }

pub fn Scene.table(self) -> read CapTable { @outcome.company.table }

pub fn Scene.title(self, currency: Currency) -> Text {
  match @event {
    :founding(_) => "Founding"
    :allot(allotment) => "Shares for {name_of(allotment.holder)}"
    :grant(grant) => "Options for {grant.name}"
    :top_up(target) => "Pool to {percent(target.percent)}"
    :early(investment) => "{investment.investor} invests"
    :round(round) => round.name
    :sale(price) => "Sale for {currency.amount(price * cent)}"
  }
}

pub fn name_of(holder: Holder) -> Text {
  if holder is :person(name) { name } else { "Option pool" }
}

pub data Story { currency: Currency, scenes: List<Scene>, problems: List<Problem> }

const unfounded = Company {}
claim unfounded.table.issued == 0 and unfounded.waiting.is_empty() and unfounded.price is none

// An event that's refused is left out, and the story goes on without it.
pub fn tell(text: Str) -> Story {
  // Each moment is its own event applied to the moment before, and nothing else. So an event that
  // was refused in between has changed neither the table nor the waiting investments.
  claim each_follows_the_last(result.scenes)

  // Nothing that was read is dropped in silence.
  claim if read_script(text) returns script {
    any refused: List<Problem> {
      accounts_for(script.entries, result.scenes, refused)
        and is_permutation(
          result.problems,
          script.problems + refused + refused_founders(result.scenes),
        )
    }
  }

  script = read_script(text)
  var company = unfounded, scenes = List<Scene>(), refused = List<Problem>()
  for done, entry in script.entries {
    invariant identical(company, company_after(scenes)) and each_follows_the_last(scenes)
    invariant accounts_for(script.entries[..done], scenes, refused)

    Entry { first_line, last_line, event } = entry
    outcome = company.after(event) catch refusal {
      refused.push(Problem { line: first_line, fault: :refused(refusal) })
      continue
    }

    company = outcome.company
    scenes.push(Scene { first_line, last_line, event, outcome })
  }

  founders = scenes
    .flat_map(scene => scene.outcome.refused)
    .map(it => Problem { line: it.line, fault: :refused(it.refusal) })
  prove accounts_for(script.entries, scenes, refused) and founders == refused_founders(scenes)
  problems = (script.problems + refused + founders).sorted_by(problem => problem.line)
  Story { currency: script.currency, scenes, problems }
}

spec fn refused_founders(scenes: [Scene]) -> [Problem] {
  scenes
    .flat_map(scene => scene.outcome.refused)
    .map(it => Problem { line: it.line, fault: :refused(it.refusal) })
}

spec fn company_after(scenes: [Scene]) -> Company {
  if scenes.last() is some(scene) { scene.outcome.company } else { unfounded }
}

spec fn each_follows_the_last(scenes: [Scene]) -> Bool {
  every i, scene in scenes {
    scene.outcome.follows(company_after(scenes[..i]), scene.event)
  }
}

// In order, each entry is either one scene or one refusal, whose reason was true at that moment.
spec fn accounts_for(entries: [Entry], scenes: [Scene], refused: [Problem]) -> Bool {
  entry = entries.last() else return scenes.is_empty() and refused.is_empty()
  earlier = entries[..entries.size - 1]
  is_played = scenes.last() is some(scene)
    and (scene.first_line, scene.last_line) == (entry.first_line, entry.last_line)
    and scene.event == entry.event
    and accounts_for(earlier, scenes[..scenes.size - 1], refused)
  is_refused = refused.last() is some(problem)
    and problem.line == entry.first_line
    and problem.fault is :refused(refusal)
    and company_after(scenes).has_reason_to_refuse(entry.event, refusal)
    and accounts_for(earlier, scenes, refused[..refused.size - 1])
  is_played or is_refused
}

// The position of the scene that a cursor on `line` shows, which is the last to have begun by then.
pub fn Story.position_at(self, line: Int) -> Int {
  claim result == 0 or (@scenes.get(result) is some(shown) and shown.first_line <= line)
  claim every later in result + 1..@scenes.size { @scenes[later].first_line > line }

  @scenes.find_last_where(scene => scene.first_line <= line) else 0
}

// Everyone who ever holds shares, in the order that they joined.
pub fn Story.people(self) -> List<Text> {
  last = @scenes.last() else return []
  last.table().holdings.keys().filter(holder => holder != :pool).map(holder => name_of(holder))
}

// How a holder's stake changed in a scene, in hundredths of a point.
pub fn Story.change_at(self, position: Int, holder: Holder) -> Int {
  before = if position == 0 { 0 } else { @scenes[position - 1].table().stake(holder) }
  @scenes[position].table().stake(holder) - before
}
