// The streets whose coming dry periods a change would alter.
import fields
import extra/data_table
import ../../share/alteration
import ../../share/alteration { Alteration }
import ../../share/period { Period }
import ../../share/place { full_name }
import ../../share/sast

pub fn summary(streets: [Alteration]) -> Text {
  if streets.is_empty() { return "This alters no street's coming dry periods." }
  "This would alter the coming dry periods of {streets.size.with_noun("street", "streets")}."
}

data StreetRow { position: Int, street: Text }
StreetRow is fields.Fields

pub view StreetTable(altered: [Alteration], now: Moment) {
  live streets = alteration.losses_first(altered)
  live rows = List.filled_by(@streets.size, position => StreetRow {
    position,
    street: full_name(@streets[position].name, @streets[position].suburb),
  })

  live columns = [
    data_table.column("street", "Street", sortable: false, cell_class: "wrap"),
    data_table.column("before", "Dry as things are", sortable: false, has_data: false),
    data_table.column("after", "Dry after the change", sortable: false, has_data: false),
  ]
  live table = data_table.table(@rows, row => "{row.position}", @columns)

  <data_table.Search table={@table}/>
  <data_table.Table table={@table} label="Affected streets" class="affected-streets">
    view cell(row, field) {
      street = @streets.get(row.position) else return
      match field {
        "before" => <Periods periods={street.before} now={now}/>
        "after" => <Periods periods={street.after} now={now}/>
        else => {
          <div>
            <div>{row.street}</div>
            if street.leaves_board {
              <span class="badge danger">"Leaves the board"</span>
            } else if street.loses_dry_time() {
              <span class="badge warning">"Loses dry time"</span>
            }
          </div>
        }
      }
    }
  </data_table.Table>
  <data_table.Footer table={@table}/>
}

view Periods(periods: [Period], now: Moment) {
  <div>
    if periods.is_empty() { "None" }
    for period in periods key period.start { <div>{sast.remaining_text(period, now)}</div> }
  </div>
}
