import fields
import extra/data_table

const usual_page_size = data_table.Query {}.page_size

// The count of a table's rows, and the way to its other pages. A long table keeps them even when it
// fits on one page, so that the size of a page can be changed back.
pub view Pages<T: fields.Fields + Owned + Copy>(table: data_table.table<T>) {
  if table.page_count > 1 or table.records.size > usual_page_size {
    <data_table.Footer table={table}/>
  }
}
