// What happened to a published job, for the alerts that it causes.
import ../share/reference { Reference }
import ./job { Job }
import ./state { State }

pub type Event = amended(reason: Text) | cancelled(reason: Text) | finished

// `title` is the job's, after the event. The release before references queued alerts without one.
pub data Cause { title: Text, event: Event, reference: Reference? = none }

// No mutation changes more than one published job.
pub fn between(before: State, after: State) -> Cause? {
  // The title and the reference are those of one job, which this change has altered.
  claim if result is some(cause) {
    any (id, job) in after.notices.entries() {
      before.notices.row(id) != job
        and cause.title == job.plan.title
        and cause.reference is not none
        and cause.reference == after.references.row(id)
    }
  }

  causes = after.notices.all().to_list().filter_map(((id, job)) => {
    event = try event_between(try before.notices.get(id), job)
    Cause { title: job.plan.title, event, reference: after.reference_of(id) }
  })

  causes.first()
}

fn event_between(was: Job, job: Job) -> Event? {
  if job.cancelled != was.cancelled { return :cancelled((try job.cancelled).reason) }
  if job.finished != was.finished { return :finished }
  if job.amended != was.amended { return :amended((try job.amended.last()).reason) }
  none
}

// An alert with no reference doesn't say which job it's about, but it was queued at the instant of
// the event. If that fits two jobs it stays as it is, since no reference is better than a wrong
// one.
pub fn Cause.with_reference(self, db: State, queued_at: Moment) -> Cause {
  if @reference is not none { return self }
  fitting = db.notices.all().to_list().filter(((_, job)) => history_of(job).has((queued_at, self)))
  [(id, _)] = fitting else return self
  Cause { ..self, reference: db.reference_of(id) }
}

// Each event in the job's life and when it happened, as a cause that has no reference.
fn history_of(job: Job) -> List<(Moment, Cause)> {
  (versions, title) = (job.versions(), job.plan.title)
  var history = List<(Moment, Cause)>()
  for i, it in job.amended {
    history.push(
      (it.published.at, Cause { title: versions[i + 1].title, event: :amended(it.reason) })
    )
  }

  if job.finished is some(it) {
    history.push((it.stamp.at, Cause { title, event: :finished }))
  }

  if job.cancelled is some(it) {
    history.push((it.stamp.at, Cause { title, event: :cancelled(it.reason) }))
  }

  history
}

pub fn Cause.sentence(self) -> Text {
  name: Text = if @reference is some(it) { "“{@title}” ({it.text()})" } else { "“{@title}”" }
  match @event {
    :amended(reason) => "The job {name} has been changed. Reason: {reason}"
    :cancelled(reason) => "The job {name} has been called off. Reason: {reason}"
    :finished => "The job {name} has finished early."
  }
}
