import extra/data_table { column }
import ../notepad
import ../rules/cap_table { CapTable }
import ../rules/sale { Proceeds }
import ../story/figures
import ../story/payouts { payout_rows }
import ./holder { HolderName }
import ./pages { Pages }

pub view PayoutTable(proceeds: Proceeds, holdings: CapTable) {
  live rows = payout_rows(proceeds, holdings)
  live columns = [
    column("name", "Holder"),
    column("cents", "Payout"),
    column("part", "Of price"),
    column("stake", "Stake"),
  ]
  live table = data_table.table(@rows, row => row.name, @columns, default_sort: "-cents")

  <div class="payouts">
    <data_table.Table table={@table} label="Payouts" cards={false}>
      view cell(row, field) {
        match field {
          "name" => <div class="name"><HolderName holder={row.holder()}/></div>
          "cents" => <strong>{notepad.told.currency.to_the_cent(row.cents)}</strong>
          "part" => "{figures.stake(row.part)}"
          else => if row.shares == 0 and not row.is_pool {
            <span class="muted">"waiting"</span>
          } else {
            {figures.stake(row.stake)}
          }
        }
      }
    </data_table.Table>
    <Pages table={@table}/>
    <p class="muted">"Payouts are after any exercise costs. Debts, fees and tax are left out."</p>
  </div>
}
