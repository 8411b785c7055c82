// Jobs as staff read them.
import server/backend { Now, User }
import ../share/plan { Plan }
import ../share/reference { Reference }
import ../share/status { Status }
import ./access
import ./account
import ./amending { Proposal }
import ./job { Job, Stamp }
import ./state { State }

// One line of a job's history, such as "Published", by whom and when. Once the job has been
// amended or finished early, each step that published a version has its plan, and any reason.
pub data Step { what: Text, who: Text, at: Moment, plan: Plan? = none, reason: Text? = none }

pub data ShownJob {
  key id: Text,
  reference: Reference?,  // none until it's published
  plan: Plan,
  status: Status,
  cancelled_because: Text?,
  history: List<Step>,
  amendment: Proposal?,  // one that's waiting
}

// The board's claims tie what residents are sent to the same row.
spec fn ShownJob.has_own_reference(self, db: State) -> Bool { @reference == db.references.row(@id) }

export query list(user: User, db: State, now: Now) -> List<ShownJob> {
  claim if succeeds {
    every job in result { job.has_own_reference(db) }
  }

  access.jobs(db, user).map(((id, job)) => shown(db, user, id, job, now))
}

export query one(user: User, db: State, now: Now, id: Text) -> ShownJob {
  claim if succeeds { result.id == id and result.has_own_reference(db) }

  shown(db, user, id, access.job(db, user, id, :see_works), now)
}

fn shown(db: State, user: User, id: Str, job: Job, now: Moment) -> ShownJob {
  waiting = access.waiting_amendment(db, user, id, now)
  ShownJob {
    id,
    reference: db.references.get(id),
    plan: job.plan,
    status: status_of(job, now),
    cancelled_because: job.cancelled?.reason,
    history: history_of(db, job),
    amendment: waiting.map(it => Proposal { plan: it.plan, reason: it.reason }),
  }
}

fn status_of(job: Job, now: Moment) -> Status {
  period = job.plan.closure.period
  if job.cancelled is not none { return :cancelled }
  if job.published is none {
    return if period.is_over(now) { :expired } else { :draft }
  }

  if not job.can_change(now) {
    :finished
  } else if period.contains(now) {
    :under_way
  } else {
    :published
  }
}

fn history_of(db: State, job: Job) -> List<Step> {
  versions = job.versions()
  first: Plan? = if versions == [job.plan] { none } else { versions[0] }
  var steps: List<Step?> = [
    step(db, "Drafted", job.drafted),
    step(db, "Last edited", job.edited),
    step(db, "Published", job.published, plan: first),
  ]

  for i, it in job.amended {
    steps.append([
      step(db, "Amendment drafted", it.drafted),
      step(db, "Amendment last edited", it.edited),
      step(db, "Amendment published", it.published, plan: versions[i + 1], reason: it.reason),
    ])
  }

  steps.push(step(db, "Finished early", job.finished?.stamp))
  steps.push(step(db, "Cancelled", job.cancelled?.stamp))
  steps.filter_map(it => it)
}

fn step(db: State, what: Str, stamp: Stamp?, plan: Plan? = none, reason: Text? = none) -> Step? {
  Stamp { by, at } = try stamp
  Step { what, who: account.name_of(db, by), at, plan, reason }
}
