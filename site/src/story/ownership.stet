// The rows of the ownership table.
import fields
import ../rules/cap_table { Holder }
import ./story { Story, name_of }

// `name` is what the table sorts by.
pub data Holding { holder: Holder, name: Text, shares: Int, stake: Int, change: Int }
pub Holding is fields.Fields

pub fn holdings_at(story: Story, position: Int) -> List<Holding> {
  require 0 <= position < story.scenes.size

  // The rows add up to the total under them.
  claim result.sum(row => row.shares) == story.scenes[position].table().issued

  // Each holder has one row, with their own name and figures.
  claim result.map(row => row.holder) == story.scenes[position].table().holdings.keys()
  claim every row in result {
    row.shares == story.scenes[position].table().held_by(row.holder)
      and row.stake == story.scenes[position].table().stake(row.holder)
  }

  claim every row in result {
    if row.holder is :person(name) { row.name == name }
  }

  // Its change is the difference from that holder's stake at the moment before.
  claim every row in result {
    before = if position == 0 { 0 } else { story.scenes[position - 1].table().stake(row.holder) }
    row.change == row.stake - before
  }

  table = story.scenes[position].table()
  table.holdings.map((holder, shares) => Holding {
    holder,
    name: name_of(holder),
    shares,
    stake: table.stake(holder),
    change: story.change_at(position, holder),
  })
}
