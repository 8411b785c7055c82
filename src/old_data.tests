// Starts the server on what the release before references saved. That release wrote the files in
// test/old_data in scenes of its own. They have this network, and Rita follows Aloe Street.
//
//     Dam ──V1── Aloe Street ───V3── Biko Street
//      └────V2── Church Street ──V4──────┘
import test_tabs
import server/scenarios {
  TestClient, anonymous, as_user, checkpoint, kill, start, wait, write_file,
}
import ./account
import ./helpers/days { tuesday_job, wait_until_tuesday }
import ./helpers/mails { mails_after }
import ./helpers/sample_town { publish_titled }
import ./helpers/screens { called_off }
import ./helpers/utility { Utility }
import ./jobs
import ./main { play }

with scenarios, test_tabs

// On Monday, Hydrant and then Leak were published, and Hydrant was cancelled.
const quiet_0: [u8] = embed "../test/old_data/quiet/state.0"
const quiet_1: [u8] = embed "../test/old_data/quiet/state.1"

// On Monday, "Drafted first", "Waiting" and "Dropped" were drafted, and the last was cancelled.
// Then "Over", "Drafted first" and three jobs called "Repair" were published. On Tuesday, the first
// Repair was finished early at 09:00. At 11:00 the mail relay went down, and the second was
// finished early. The third was amended to "Big repair" and to "Bigger repair", and then cancelled.
const busy_0: [u8] = embed "../test/old_data/busy/state.0"
const busy_1: [u8] = embed "../test/old_data/busy/state.1"

// Stops the server, and swaps its data for this.
fn restore(first: [u8], second: [u8]) {
  kill()
  write_file("data/state.0", first)
  write_file("data/state.1", second)
}

fn staff() -> Utility { Utility { pam: returning("pam"), sam: returning("sam") } }

// A client of the same name would repeat idempotency keys that the saved data has as used.
fn returning(name: Str) -> TestClient {
  signing_in = Server.account.sign_in("{name}@example.com", "a-password")
  as_user("{name}-again").with_login(anonymous().post_call(signing_in))
}

fn listed(utility: Utility) -> List<Text> {
  utility.sam.send(Server.jobs.list())
    .map(job => "{job.reference?.text() else "none"} {job.plan.title}: {job.status.label}")
    .sorted()
}

test "jobs that were already saved get references, and nobody is mailed about it" {
  play(() => {
    wait(5m)
    restore(quiet_0, quiet_1)
    since = checkpoint()
    start([])
    utility = staff()
    expect listed(utility) == ["J1001 Hydrant: Cancelled", "J1002 Leak: Published"]
    expect called_off() == ["Hydrant (J1001)"]
    wait(10m)
    expect since.outgoing_calls("MAIL").is_empty()

    hydrant = tuesday_job("Hydrant", ["V1", "V3"], 9, 13)
    expect utility.reference_of(utility.published(hydrant)) == "J1003"
    wait(1m)
    expect since.outgoing_calls("MAIL rita@example.com").size == 1
  })
}

test "saved jobs are numbered as they were published, and a saved draft waits for its turn" {
  play(() => {
    wait_until_tuesday(12)
    restore(busy_0, busy_1)
    start([])
    published: List<Text> = [
      "J1001 Over: Finished",
      "J1002 Drafted first: Published",
      "J1003 Repair: Finished",
      "J1004 Repair: Finished",
      "J1005 Bigger repair: Cancelled",
    ]

    utility = staff()
    expect listed(utility) == published + ["none Dropped: Cancelled", "none Waiting: Draft"]
    publish_titled(utility, "Waiting")
    kill()
    start([])
    expect listed(utility) == published + ["J1006 Waiting: Published", "none Dropped: Cancelled"]
  })
}

test "alerts that the last release couldn't send go out with the right job's reference" {
  play(() => {
    wait_until_tuesday(12)
    restore(busy_0, busy_1)
    mails = mails_after(() => {
      start([])
      wait(30m)
    })

    expect mails.map(mail => mail[2..].join(" ")).sorted() == [
      "The job “Big repair” (J1005) has been changed. Reason: Rain",
      "The job “Bigger repair” (J1005) has been called off. Reason: The parts are late.",
      "The job “Bigger repair” (J1005) has been changed. Reason: Rain",
      "The job “Repair” (J1004) has finished early.",
    ]
  })
}
