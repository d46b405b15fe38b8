// The tide table and the deviation card.
import fields
import extra/data_table
import ../rules/problem { Problem }
import ../words/tables { Listing }

// `rows_used` has the first cell of each row to mark.
pub view Tables(posed: Problem, rows_used: List<Text> = []) {
  for listing in tables.listings(posed) {
    <PrintedTable listing={listing} rows_used={rows_used}/>
  }
}

data Row { index: Int }
Row is fields.Fields

view PrintedTable(listing: Listing, rows_used: List<Text>) {
  live columns = listing.columns.map(
    it => data_table.column(it, it, numeric: it != listing.columns[0], has_data: false)
  )
  live rows = List.filled_by(listing.rows.size, index => Row { index })
  live listed = data_table.table(@rows, row => listing.rows[row.index][0], @columns)

  <section class="listing">
    <h3>{listing.title}</h3>
    <small>{listing.note}</small>
    <data_table.Table table={@listed} label={listing.title} cards={false}>
      view cell(row, field) {
        column = listing.columns.find(field) else return
        text = listing.rows[row.index][column]
        if column == 0 and rows_used.has(text) {
          <mark>{text}<span class="sr-only">"(used)"</span></mark>
        } else {
          {text}
        }
      }
    </data_table.Table>
  </section>
}
