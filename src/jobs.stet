// Jobs as staff read them.
import server/backend { Now, User }
import ../share/plan { Plan }
import ./access
import ./account
import ./job { Job, Stamp }
import ./state { State }

// One line of a job's history, such as "Edited", by whom and when.
pub data Step { key what: Text, who: Text, at: Moment }

pub data ShownJob { key id: Text, plan: Plan, history: List<Step> }

// The latest to start comes first.
export query list(user: User, db: State) -> List<ShownJob> {
  all = access.jobs(db, user).map(((id, job)) => shown(db, id, job))
  all.sorted_by(job => job.plan.closure.period.start).reversed()
}

fn shown(db: State, id: Str, job: Job) -> ShownJob {
  steps: List<(Text, Stamp?)> = [("Drafted", job.drafted), ("Last edited", job.edited)]
  history = steps.filter_map(((what, stamp)) => stamp.map(it => Step {
    what,
    who: account.name_of(db, it.by),
    at: it.at,
  }))

  ShownJob { id, plan: job.plan, history }
}
