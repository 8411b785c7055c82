// Warns a planner before a change to the network alters any street's coming dry periods.
import calls { CallError }
import widgets/dialog
import ../../share/alteration
import ../../src/confirmation { Confirmation }
import ../../src/network { Change, Warning }
import ./altered_streets { StreetTable, summary }

data Question { title: Text, warning: Warning, is_repeated: Bool, answer: Bool? = none }

var question: Question? = none
var can_ask = false

// `send` calls the mutation that makes the change. If the server holds that back, the planner is
// asked, under this title. Returns false if they go back.
pub fn save_or_warn(title: Str, change: Change, send: fn(Confirmation?) fails CallError) -> Bool {
  var confirmed: Confirmation? = none
  loop {
    await send(confirmed) catch refusal {
      if refusal.code != alteration.unconfirmed { fail refusal }
      warning = await Server.network.warning(change)

      // The list may have emptied since the change was held.
      if not warning.streets.is_empty() {
        if not await ask(Question { title, warning, is_repeated: confirmed is not none }) {
          return false
        }

        confirmed = warning.confirmation
      }

      continue
    }

    return true
  }
}

// Questions take turns, so that one answer can't confirm two changes.
fn ask(take asked: Question) -> Bool {
  while @question is not none { await until @question is none }
  @question = asked
  on_exit(() => @question = none)
  await until @question?.answer is not none or not @can_ask
  @question?.answer == true
}

fn reply(is_confirmed: Bool) {
  if edit @question is some(asked) { asked.answer = is_confirmed }
}

// The screen draws this once. Leaving the screen counts as going back.
pub view NetworkWarning() {
  task be_present {
    @can_ask = true
    on_exit(() => @can_ask = false)
    await sleep(forever)
  }

  if @question is some(asked) {
    <dialog.AlertDialog class="network-warning" aria-label={asked.title} on.close={reply(false)}>
      <hgroup><h2>{asked.title}</h2><p>{summary(asked.warning.streets)}</p></hgroup>
      if asked.is_repeated {
        <p class="alert warning" role="alert">
          "Nothing was saved, because this list has changed since you looked."
        </p>
      }
      <StreetTable altered={asked.warning.streets} now={asked.warning.confirmation.at}/>
      <div class="row">
        <button class="end" autofocus on.click={reply(false)}>"Go back"</button>
        <button class="danger" on.click={reply(true)}>"Confirm the change"</button>
      </div>
    </dialog.AlertDialog>
  }
}
