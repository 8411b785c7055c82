// What happened to a published job, for the alerts that it causes.
import ../share/reference { Reference }
import ./job { Job }
import ./state { State }

pub type Event = amended(reason: Text) | cancelled(reason: Text) | finished

// `title` is the job's, after the event. The release before references queued alerts without one.
pub data Cause { title: Text, event: Event, reference: Reference? = none }

// No mutation changes more than one published job.
pub fn between(before: State, after: State) -> Cause? {
  causes = after.notices.all().to_list().filter_map(((id, job)) => {
    event = try event_between(try before.notices.get(id), job)
    Cause { title: job.plan.title, event, reference: after.reference_of(id) }
  })

  causes.first()
}

fn event_between(was: Job, job: Job) -> Event? {
  if job.cancelled != was.cancelled { return :cancelled((try job.cancelled).reason) }
  if job.finished != was.finished { return :finished }
  if job.amended != was.amended { return :amended((try job.amended.last()).reason) }
  none
}

pub fn Cause.sentence(self) -> Text {
  name: Text = if @reference is some(it) { "“{@title}” ({it.text()})" } else { "“{@title}”" }
  match @event {
    :amended(reason) => "The job {name} has been changed. Reason: {reason}"
    :cancelled(reason) => "The job {name} has been called off. Reason: {reason}"
    :finished => "The job {name} has finished early."
  }
}
