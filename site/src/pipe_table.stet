// Every pipe in a table, for finding a valve in a network that's too large to scan by eye.
import fields
import extra/data_table { DataTable }
import ../../share/mains { Mains }

data PipeRow { valve: Text, from: Text, to: Text }
PipeRow is fields.Fields

// `on.pick` is given a valve's tag.
pub view PipeTable(mains: Mains, on.pick: Text) {
  live names = Map.of(mains.places, place => (place.id, place.details.full_name()))
  live rows = mains.network.pipes.map(pipe => PipeRow {
    valve: pipe.valve,
    from: @names[pipe.from],
    to: @names[pipe.to],
  })

  live columns = [
    data_table.column("valve", "Valve"), data_table.column("from", "Between"),
    data_table.column("to", "And"),
  ]
  live table = data_table.table(@rows, row => row.valve, @columns, default_sort: "valve")

  <DataTable table={@table} label="Pipes" empty="There are no pipes yet.">
    view cell(row, field) {
      if field == "valve" {
        <button class="link" on.click={on.pick(row.valve)}>{row.valve}</button>
      } else {
        {@table.cell_text(row, field)}
      }
    }
  </DataTable>
}
