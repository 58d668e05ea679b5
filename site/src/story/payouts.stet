// The rows of a sale's table.
import fields
import ../rules/cap_table { CapTable, Holder }
import ../rules/sale { Proceeds }
import ../rules/units { percent_of, whole }
import ./story { name_of }

// `name` is what the table sorts by. `part` is of the sale's price, in hundredths of a point.
pub data PayoutRow { holder: Holder, name: Text, shares: Int, stake: Int, cents: Int, part: Int }
pub PayoutRow is fields.Fields

// The pool gets nothing, but has a row so that the stakes add up.
pub fn payout_rows(proceeds: Proceeds, table: CapTable) -> List<PayoutRow> {
  // Each payout has one row, and any other row is the pool's, with nothing in it.
  claim result.sum(row => row.cents) == proceeds.payouts.sum(it => it.cents)
  claim result.size == proceeds.payouts.size + Int(table.holdings.has(:pool))
  claim every i, row in result {
    if proceeds.payouts.get(i) is some(it) {
      row.holder == :person(it.holder) and row.cents == it.cents
    } else {
      row.holder == :pool and row.cents == 0
    }
  }

  claim every row in result {
    row.stake == table.stake(row.holder)
      and 2 * (row.part * proceeds.price - row.cents * whole).abs() <= proceeds.price
  }

  claim every row in result {
    if row.holder is :person(name) { row.name == name }
  }

  var rows = proceeds.payouts.map(it => row_for(:person(it.holder), it.cents, proceeds, table))
  if table.holdings.has(:pool) { rows.push(row_for(:pool, 0, proceeds, table)) }
  rows
}

fn row_for(holder: Holder, cents: Int, proceeds: Proceeds, table: CapTable) -> PayoutRow {
  PayoutRow {
    holder,
    name: name_of(holder),
    shares: table.held_by(holder),
    stake: table.stake(holder),
    cents,
    part: Int(percent_of(cents, proceeds.price)),
  }
}
