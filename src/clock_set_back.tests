// Confirming a list of streets at an earlier time than it was shown.
import random
import server/scenarios { anonymous, move_clock, wait }
import ../share/alteration { Alteration }
import ../share/plan { PlanForm }
import ../share/sast
import ./board
import ./helpers/days { clock_times, tuesday_job, wait_until_tuesday }
import ./helpers/job_calls { amend, confirm_revision, preview_revision }
import ./helpers/network_calls { send_change, warning_of }
import ./helpers/utility { Utility }
import ./helpers/village { daisy, dam }
import ./jobs
import ./main { play }
import ./network { Change }
import ./revising { Revision }

with scenarios

test "a job is finished early, though the clock has gone back since the preview" {
  play(() => {
    utility = Utility()
    id = utility.published(tuesday_job("Leak", ["V5"], 8, 14))
    wait_until_tuesday(10)
    wait(30s)
    seen = preview_revision(utility.sam, id, :finish)
    move_clock(-1s)
    confirm_revision(utility.sam, id, seen)
    job = utility.sam.send(Server.jobs.one(id))
    expect job.status is :finished and clock_times([job.plan.closure.period]) == "08:00-10:00"
    expect anonymous().send(Server.board.street(daisy)).street.dry == []
  })
}

// ## Any list, and any step back

// The words that a page has for a list.
fn as_shown(streets: [Alteration], at: Moment) -> List<Text> {
  streets.map(street => {
    before = street.before.map(period => sast.remaining_text(period, at))
    after = street.after.map(period => sast.remaining_text(period, at))
    "{street.name}: {before.join("; ")} > {after.join("; ")}"
  })
}

const valve_choices: List<List<Text>> = [["V5"], ["V3"], ["V4"], ["V3", "V4"], ["V1", "V2"]]
const steps_back: List<Duration> = [0s, 1ms, 1s, 45s, 59m, 61m, 119m]

fn random_job(edit rng: random.Rng) -> PlanForm {
  start = 7 + rng.below(5)
  tuesday_job("Hydrant", valve_choices[rng.below(5)], start, start + 1 + rng.below(4))
}

type Deciding = finish | amendment | new_pipe

test "a confirmation holds after the clock goes back just when its list would read the same" (
  seed: u32,
  deciding: Deciding,
) {
  set_time_limit(2m)
  play(() => {
    var rng = random.new(seed)
    utility = Utility()
    id = utility.published(tuesday_job("Leak", valve_choices[rng.below(5)], 8, 14))
    for _ in 0..rng.below(3) { _ = utility.published(random_job(edit rng)) }
    amend(utility.pam, id, tuesday_job("Burst", valve_choices[rng.below(5)], 8 + rng.below(4), 15))
    wait_until_tuesday(10)
    wait(30s * rng.below(3))
    step_back = steps_back[rng.below(steps_back.size)]
    if deciding is :new_pipe {
      change = Change.add_pipe(dam, daisy, "X1")
      seen = warning_of(utility.pam, change)
      move_clock(-step_back)
      again = warning_of(utility.pam, change)
      if again.streets.is_empty()
          or as_shown(again.streets, again.confirmation.at)
            == as_shown(seen.streets, seen.confirmation.at) {
        send_change(utility.pam, change, seen)
      } else {
        expect send_change(utility.pam, change, seen) fails e and e.code == "unconfirmed"
      }
    } else {
      revision: Revision = if deciding is :finish { :finish } else { :amend }
      seen = preview_revision(utility.sam, id, revision)
      move_clock(-step_back)
      again = preview_revision(utility.sam, id, revision)
      if as_shown(again.shown.streets, again.confirmation.at)
          == as_shown(seen.shown.streets, seen.confirmation.at) {
        confirm_revision(utility.sam, id, seen)
      } else {
        expect confirm_revision(utility.sam, id, seen) fails e
          and e.message.contains("has changed since")
      }
    }
  })
}
