// The short answers that stand beside the notepad's lines.
import ../rules/closing { Converted }
import ../rules/units { cent, percent_of }
import ./figures
import ./story { Scene, Story }

pub fn margin_notes(story: Story, followed: Str) -> Map<Int, Text> {
  var notes = Map<Int, Text>()
  for scene in story.scenes {
    match scene.event {
      :founding(_) | :allot(_) | :sale(_) => {}
      :grant(grant) => notes[scene.first_line] = stake_of(grant.options, scene)
      :early(_) => notes[scene.first_line] = "waiting"
      :top_up(target) => notes[target.line] = "has enough"
      :round(round) => if round.pool is some(target) { notes[target.line] = "has enough" }
    }

    for issue in scene.outcome.issuance.issues {
      notes[issue.line] = if issue.cause == :top_up {
        "+{issue.shares.with_commas()}"
      } else {
        stake_of(issue.shares, scene)
      }
    }

    if scene.outcome.proceeds is some(proceeds) {
      notes[scene.first_line] = story.currency.amount(proceeds.paid_to(followed) * cent)
    }

    closing = scene.outcome.closing else continue
    notes[scene.first_line] = story.currency.price(closing.price)
    for converted in closing.converted { notes[converted.investment.line] = how(converted) }
  }

  for problem in story.problems {
    notes[problem.line] = match problem.fault {
      :mistake(_) | :refused(:already_holds(_)) => "left out"
      :refused(_) => "refused"
    }
  }

  notes
}

fn stake_of(shares: Int, scene: Scene) -> Text {
  figures.stake(Int(percent_of(shares, scene.table().issued)))
}

fn how(converted: Converted) -> Str {
  match converted.conversion.basis {
    :cap => "by cap"
    :discount if converted.investment.terms.discount == 0 => "full price"
    :discount => "by discount"
  }
}
