import extra/data_table { column }
import ../notepad
import ../rules/company { Company }
import ../story/figures
import ../story/ownership { holdings_at }
import ./holder { HolderName }

pub view OwnershipTable(company: Company) {
  live rows = if notepad.told.scenes.is_empty() {
    []
  } else {
    holdings_at(notepad.told, notepad.position)
  }

  live columns = [
    column("name", "Holder", cell_class: "wrap"),
    column("shares", "Shares"),
    column("stake", "Stake"),
    column("change", "Change"),
    column("worth", "Worth", numeric: true, has_data: false),
  ]
  live table =
    data_table.table(@rows, row => row.name, @columns, default_sort: "-shares", is_paged: false)

  <div class="ownership">
    <data_table.Table table={@table} label="Ownership" cards={false}>
      view cell(row, field) {
        match field {
          "name" => <HolderName holder={row.holder()}/>
          "shares" => "{row.shares.with_commas()}"
          "stake" => <strong>{figures.stake(row.stake)}</strong>
          "change" => <span class.fall={row.change < 0} class.muted={row.change == 0}>
            {figures.change(row.change)}
          </span>
          else => <Worth company={company} shares={row.shares}/>
        }
      }
    </data_table.Table>
    <p class="total">
      <strong>"{company.table.issued.with_commas()} shares in all"</strong>
      <span class="muted">", counting options and the pool"</span>
    </p>
  </div>
}

// Shares have no price until the first round.
view Worth(company: Company, shares: Int) {
  if company.price is some(price) {
    {notepad.told.currency.amount(i128(shares) * price)}
  } else {
    <span class="muted">"—"</span>
  }
}
