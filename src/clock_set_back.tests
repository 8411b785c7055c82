// Confirming a list of streets at an earlier time than it was shown.
import server/scenarios { anonymous, move_clock, wait }
import ./board
import ./jobs
import ./main { play }
import ./publishing { Utility }
import ./revising { go_ahead, look_at }
import ./village { daisy, tuesday_job, wait_until_tuesday }
import ./warnings { times }

with scenarios

test "a job is finished early, though the clock has gone back since the preview" {
  play(() => {
    utility = Utility()
    id = utility.published(tuesday_job("Leak", ["V5"], 8, 14))
    wait_until_tuesday(10)
    wait(30s)
    seen = look_at(utility.sam, id, :finish)
    move_clock(-1s)
    go_ahead(utility.sam, id, seen)
    job = utility.sam.send(Server.jobs.one(id))
    expect job.status is :finished and times([job.plan.closure.period]) == "08:00-10:00"
    expect anonymous().send(Server.board.street(daisy)).street.dry == []
  })
}
