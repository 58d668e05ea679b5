// What each grant with an exercise price costs and gets in a sale.
import extra/data_table { column }
import ../notepad
import ../rules/sale { Proceeds }
import ./holder { HolderName }
import ./line_link { LineLink }
import ./pages { Pages }

pub view GrantTable(proceeds: Proceeds) {
  live rows = proceeds.exercises()
  live columns = [
    column("name", "Holder"),
    column("options", "Options"),
    column("price", "Price"),
    column("cost", "Cost", numeric: true),
    column("cents", "After cost"),
  ]
  live table = data_table.table(@rows, row => "{row.line}", @columns)

  if @rows.is_empty() { return }

  currency = notepad.told.currency

  <div class="grants">
    <h3>"Options with a price"</h3>
    <p class="muted">
      "A grant’s cost is added to the money that goes to the shares, and then comes out of what its "
      "options get. It’s exercised only if a share gets more than its price."
    </p>
    <data_table.Table table={@table} label="Options with a price">
      view cell(row, field) {
        match field {
          "name" => <div class="name">
            <HolderName holder={:person(row.name)}/>
            " "
            <LineLink line={row.line}/>
          </div>
          "options" => "{row.options.with_commas()}"
          "price" => "{currency.price(row.price)}"
          "cost" => "{currency.exactly(row.cost)}"
          else => <div>
            <strong>{currency.to_the_cent(row.cents)}</strong>
            if not row.is_exercised { " " <div class="muted">"not exercised"</div> }
          </div>
        }
      }
    </data_table.Table>
    <Pages table={@table}/>
  </div>
}
