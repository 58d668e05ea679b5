import extra/data_table { column }
import ../notepad
import ../rules/cap_table { CapTable }
import ../rules/sale { Proceeds }
import ../story/figures
import ../story/payouts { payout_rows }
import ./holder_table { HolderTable, NameCell }

pub view PayoutTable(proceeds: Proceeds, holdings: CapTable) {
  live rows = payout_rows(proceeds, holdings)
  live columns = [
    column("name", "Holder"),
    column("cents", "Payout"),
    column("part", "Of price"),
    column("stake", "Stake"),
  ]
  live table = data_table.table(@rows, row => row.name, @columns, default_sort: "-cents")

  <HolderTable class="payouts" table={@table} label="Payouts">
    view cell(row, field) {
      match field {
        "name" => <NameCell holder={row.holder}/>
        "cents" => <strong>{notepad.told.currency.to_the_cent(row.cents)}</strong>
        "part" => "{figures.stake(row.part)}"
        else => if row.shares == 0 and row.holder != :pool {
          <span class="muted">"waiting"</span>
        } else {
          {figures.stake(row.stake)}
        }
      }
    }
    <p class="muted">"Payouts are after any exercise costs. Debts, fees and tax are left out."</p>
  </HolderTable>
}
