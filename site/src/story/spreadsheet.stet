import csv
import ./figures
import ./ownership { holdings_at }
import ./payouts { payout_rows }
import ./story { Story }
import ./wording { explain }

// A cell that isn't given is blank.
data Row {
  line: Text,
  event: Text,
  holder: Text = "",
  shares: Text = "",
  stake: Text = "",
  price: Text = "",
  payout: Text = "",
  part: Text = "",
}

const header = Row {
  line: "Line",
  event: "Event",
  holder: "Holder",
  shares: "Shares",
  stake: "Stake",
  price: "Last share price",
  payout: "Payout",
  part: "Of price",
}

// The last two columns are only there if the story has a sale.
fn cells(take row: Row, has_sale: Bool) -> List<Text> {
  Row { line, event, holder, shares, stake, price, payout, part } = take row
  if has_sale {
    return [line, event, holder, shares, stake, price, payout, part]
  }

  [line, event, holder, shares, stake, price]
}

// Every scene's ownership table or payouts as CSV, followed by any lines that the figures leave
// out.
pub fn to_csv(story: Story) -> Text {
  has_sale = story.scenes.any(scene => scene.outcome.proceeds is not none)
  var out = csv.Writer.for_people(',')
  out.write_row(cells(header, has_sale))
  for position in 0..story.scenes.size {
    for row in take rows_at(story, position) { out.write_row(cells(row, has_sale)) }
  }

  for problem in story.problems {
    remark = "Left out. {explain(problem.fault, story.currency)}"
    out.write_row(cells(Row { line: "{problem.line + 1}", event: remark }, has_sale))
  }

  // Without this mark, Excel garbles "£" and accented names.
  "\u{feff}{out.take_text()}"
}

fn rows_at(story: Story, position: Int) -> List<Row> {
  (scene, currency) = (story.scenes[position], story.currency)
  (line, event) = ("{scene.first_line + 1}", scene.title(currency))
  price = scene.outcome.company.price.map(it => currency.price(it)) else ""
  if scene.outcome.proceeds is some(proceeds) {
    return payout_rows(proceeds, scene.table()).map(it => Row {
      line,
      event,
      holder: it.name,
      shares: "{it.shares}",
      stake: figures.stake(it.stake),
      price,
      payout: currency.to_the_cent(it.cents),
      part: figures.stake(it.part),
    })
  }

  holdings_at(story, position).map(it => {
    stake = figures.stake(it.stake)
    Row { line, event, holder: it.name, shares: "{it.shares}", stake, price }
  })
}
