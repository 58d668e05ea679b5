import csv
import ./figures
import ./ownership { holdings_at }
import ./payouts { payout_rows }
import ./story { Story }
import ./wording { explain }

// Every scene's ownership table or payouts as CSV, followed by any lines that the figures leave
// out.
pub fn to_csv(story: Story) -> Text {
  // The last two columns are only there if the story has a sale.
  has_sale = story.scenes.any(scene => scene.outcome.proceeds is not none)
  header: List<Text> = [
    "Line", "Event", "Holder", "Shares", "Stake", "Last share price", "Payout", "Of price",
  ]
  width = if has_sale { 8 } else { 6 }

  var out = csv.Writer.for_people(',')
  out.write_row(header[..width])
  for position, scene in story.scenes {
    (line, title) = ("{scene.first_line + 1}", scene.title(story.currency))
    price = scene.outcome.company.price.map(it => story.currency.price(it)) else ""
    if scene.outcome.proceeds is some(proceeds) {
      for row in payout_rows(proceeds, scene.table()) {
        (stake, part) = (figures.stake(row.stake), figures.stake(row.part))
        payout = story.currency.to_the_cent(row.cents)
        out.write_row([line, title, row.name, "{row.shares}", stake, price, payout, part])
      }
    } else {
      for row in holdings_at(story, position) {
        stake = figures.stake(row.stake)
        out.write_row([line, title, row.name, "{row.shares}", stake, price, "", ""][..width])
      }
    }
  }

  for problem in story.problems {
    remark = "Left out. {explain(problem.fault, story.currency)}"
    out.write_row(["{problem.line + 1}", remark, "", "", "", "", "", ""][..width])
  }

  // Without this mark, Excel garbles "£" and accented names.
  "\u{feff}{out.take_text()}"
}
