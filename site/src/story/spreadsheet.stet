import csv
import ./figures
import ./ownership { holdings_at }
import ./story { Story }
import ./wording { explain }

// Every scene's ownership table as CSV, followed by any lines that the figures leave out.
pub fn to_csv(story: Story) -> Text {
  var out = csv.Writer.for_people(',')
  out.write_row(["Line", "Event", "Holder", "Shares", "Stake", "Last share price"])
  for position, scene in story.scenes {
    price = scene.outcome.company.price.map(it => story.currency.price(it)) else ""
    for row in holdings_at(story, position) {
      stake = figures.stake(row.stake)
      out.write_row([
        "{scene.first_line + 1}",
        scene.title(),
        row.name,
        "{row.shares}",
        stake,
        price,
      ])
    }
  }

  for problem in story.problems {
    remark = "Left out. {explain(problem.fault, story.currency)}"
    out.write_row(["{problem.line + 1}", remark, "", "", "", ""])
  }

  // Without this mark, Excel garbles "£" and accented names.
  "\u{feff}{out.take_text()}"
}
