// Warns a planner before a change to the network alters any street's coming dry periods.
import calls { CallError }
import fields
import extra/data_table
import widgets/dialog
import ../../share/alteration
import ../../share/alteration { Alteration }
import ../../share/period { Period }
import ../../share/place { full_name }
import ../../share/sast
import ../../src/network { Change, Confirmation, Warning }

data Question { title: Text, warning: Warning, is_repeated: Bool, answer: Bool? = none }

var question: Question? = none
var can_ask = false

// `send` calls the mutation that makes the change. If the server holds that back, the planner is
// asked, under this title. Returns false if they go back.
pub fn save_or_warn(title: Str, change: Change, send: fn(Confirmation?) fails CallError) -> Bool {
  var confirmed: Confirmation? = none
  loop {
    await send(confirmed) catch refusal {
      if refusal.code != alteration.unconfirmed { fail refusal }
      warning = await Server.network.warning(change)

      // The list may have emptied since the change was held.
      if not warning.streets.is_empty() {
        if not await ask(Question { title, warning, is_repeated: confirmed is not none }) {
          return false
        }

        confirmed = warning.confirmation
      }

      continue
    }

    return true
  }
}

// Questions take turns, so that one answer can't confirm two changes.
fn ask(take asked: Question) -> Bool {
  while @question is not none { await until @question is none }
  @question = asked
  on_exit(() => @question = none)
  await until @question?.answer is not none or not @can_ask
  @question?.answer == true
}

fn reply(is_confirmed: Bool) {
  if edit @question is some(asked) { asked.answer = is_confirmed }
}

// The screen draws this once. Leaving the screen counts as going back.
pub view NetworkWarning() {
  task be_present {
    @can_ask = true
    on_exit(() => @can_ask = false)
    await sleep(forever)
  }

  if @question is some(asked) {
    <dialog.AlertDialog class="network-warning" aria-label={asked.title} on.close={reply(false)}>
      <hgroup><h2>{asked.title}</h2><p>{summary(asked.warning.streets)}</p></hgroup>
      if asked.is_repeated {
        <p class="alert warning" role="alert">
          "Nothing was saved, because this list has changed since you looked."
        </p>
      }
      <StreetTable warning={asked.warning}/>
      <div class="row">
        <button class="end" autofocus on.click={reply(false)}>"Go back"</button>
        <button class="danger" on.click={reply(true)}>"Confirm the change"</button>
      </div>
    </dialog.AlertDialog>
  }
}

fn summary(streets: [Alteration]) -> Text {
  "This would alter the coming dry periods of {streets.size.with_noun("street", "streets")}."
}

data StreetRow { position: Int, street: Text }
StreetRow is fields.Fields

view StreetTable(warning: Warning) {
  live streets = alteration.losses_first(warning.streets)
  live rows = List.filled_by(@streets.size, position => StreetRow {
    position,
    street: full_name(@streets[position].name, @streets[position].suburb),
  })

  live columns = [
    data_table.column("street", "Street", sortable: false, cell_class: "wrap"),
    data_table.column("before", "Dry as things are", sortable: false, has_data: false),
    data_table.column("after", "Dry after the change", sortable: false, has_data: false),
  ]
  live table = data_table.table(@rows, row => "{row.position}", @columns)

  <data_table.Search table={@table}/>
  <data_table.Table table={@table} label="Affected streets" class="affected-streets">
    view cell(row, field) {
      street = @streets.get(row.position) else return
      match field {
        "before" => <Periods periods={street.before} now={warning.confirmation.at}/>
        "after" => <Periods periods={street.after} now={warning.confirmation.at}/>
        else => {
          <div>
            <div>{row.street}</div>
            if street.leaves_board {
              <span class="badge danger">"Leaves the board"</span>
            } else if street.loses_dry_time() {
              <span class="badge warning">"Loses dry time"</span>
            }
          </div>
        }
      }
    }
  </data_table.Table>
  <data_table.Footer table={@table}/>
}

view Periods(periods: [Period], now: Moment) {
  <div>
    if periods.is_empty() { "None" }
    for period in periods key period.start { <div>{sast.remaining_text(period, now)}</div> }
  </div>
}
