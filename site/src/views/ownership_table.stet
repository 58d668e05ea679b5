import extra/data_table { column }
import ../following
import ../notepad
import ../rules/company { Company }
import ../story/figures
import ../story/ownership { Holding, holdings_at }
import ../story/story { Scene }
import ./holder_table { HolderTable, NameCell }

pub view OwnershipTable(scene: Scene) {
  live rows = if notepad.told.scenes.is_empty() {
    []
  } else {
    holdings_at(notepad.told, notepad.position)
  }

  live columns = [
    column("name", "Holder"),
    column("shares", "Shares"),
    column("stake", "Stake"),
    column("change", "Change"),
    column("worth", "Worth", numeric: true, has_data: false),
  ]
  live table = data_table.table(@rows, row => row.name, @columns, default_sort: "-shares")

  <HolderTable class="ownership" table={@table} label="Ownership">
    view cell(row, field) {
      match field {
        "name" => <NameCell holder={row.holder}/>
        "shares" => "{row.shares.with_commas()}"
        "stake" => <strong>{figures.stake(row.stake)}</strong>
        "change" => <Change row={row} scene={scene}/>
        else => <Worth company={scene.outcome.company} shares={row.shares}/>
      }
    }
    <p class="total">
      <strong>"{figures.shares(scene.table().issued)} in all"</strong>
      <span class="muted">", counting options and the pool"</span>
    </p>
  </HolderTable>
}

view Change(row: Holding, scene: Scene) {
  if row.change < 0 and row.holder != :pool {
    <button
      class="link fall"
      data-tip="See what caused it"
      on.click={following.divide_drop(row.name, scene)}
    >
      {figures.change(row.change)}
    </button>
  } else {
    <span class.muted={row.change == 0}>{figures.change(row.change)}</span>
  }
}

// Shares have no price until the first round.
view Worth(company: Company, shares: Int) {
  if company.price is some(price) {
    {notepad.told.currency.amount(i128(shares) * price)}
  } else {
    <span class="muted">"—"</span>
  }
}
