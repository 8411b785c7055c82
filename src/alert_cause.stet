// What happened to a published job, for the alerts that it causes.
import server/store
import ./job { Job }

pub type Event = amended(reason: Text) | cancelled(reason: Text) | finished

// `title` is the job's, after the event.
pub data Cause { title: Text, event: Event }

// This is given the published jobs alone. No mutation changes more than one of them.
pub fn between(before: store.Table<Text, Job>, after: store.Table<Text, Job>) -> Cause? {
  causes = after.all().to_list().filter_map(((id, job)) => {
    Cause { title: job.plan.title, event: try event_between(try before.get(id), job) }
  })

  causes.first()
}

fn event_between(was: Job, job: Job) -> Event? {
  if job.cancelled != was.cancelled { return :cancelled((try job.cancelled).reason) }
  if job.finished != was.finished { return :finished }
  if job.amended != was.amended { return :amended((try job.amended.last()).reason) }
  none
}

pub fn Cause.sentence(self) -> Text {
  match @event {
    :amended(reason) => "The job “{@title}” has been changed. Reason: {reason}"
    :cancelled(reason) => "The job “{@title}” has been called off. Reason: {reason}"
    :finished => "The job “{@title}” has finished early."
  }
}
