// The stage that shows each line taken apart, and where its door went.
import extra/data_table { column }
import ../desk

const columns = [
  column("line", "Line", width: 90, numeric: true, searchable: false),
  column("pasted", "As pasted"),
  column("house", "House"),
  column("street", "Street", filter: true),
  column("unit", "Apartment"),
  column("outcome", "Goes to", filter: true),
]

pub view Doors() {
  live table = data_table.table(desk.ledger_rows, row => row.id, columns)

  <header class="stage-heading">
    <hgroup>
      <h2>"Check how each line was read"</h2>
      <p>"Search for any address to see which packet has it, or why none does."</p>
    </hgroup>
  </header>
  <div class="card"><data_table.DataTable table={@table} label="Doors"/></div>
}
