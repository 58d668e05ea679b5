// The frame that the tables of ownership and of payouts share. Each has a row for every holder.
import fields
import extra/data_table
import ../rules/cap_table { Holder }
import ./holder { HolderName }
import ./pages { Pages }

// `children` is the paragraph under the table.
pub view HolderTable<T: fields.Fields + Owned + Copy>(
  table: data_table.table<T>,
  label: Str,
  cell: view(T, Text),
  children: view(),
  ...div,
) {
  <div class="holders" ...>
    <data_table.Table table={table} label={label} cards={false} cell={cell}/>
    <Pages table={table}/>
    children()
  </div>
}

pub view NameCell(holder: Holder) {
  <div class="name"><HolderName holder={holder}/></div>
}
