// A job and its amendments, as they're saved.
import ../share/period { Period }
import ../share/plan { Plan }

pub type Reason = Text
  where not it.is_blank() and it.char_count() <= 200, "Give a reason of up to 200 characters."

// Who did something, by their account's id, and when.
pub data Stamp { by: Text, at: Moment }

pub data Cancellation { stamp: Stamp, reason: Reason }

// An amendment that was published, and the plan whose place it took.
pub data Amended {
  replaced: Plan,
  reason: Reason,
  drafted: Stamp,
  edited: Stamp?,
  published: Stamp,
}

// A job was finished early, and this was its plan until then.
pub data Finish { stamp: Stamp, replaced: Plan }

pub data Job {
  plan: Plan,
  drafted: Stamp,
  edited: Stamp? = none,
  previewed_by: List<Text> = [],  // the supervisors who have seen the plan as it is now
  published: Stamp? = none,
  cancelled: Cancellation? = none,
  amended: List<Amended> = [],  // oldest first
  finished: Finish? = none,
}

// Whether its valves are still to be closed, or are closed now.
pub fn Job.is_current(self, now: Moment) -> Bool {
  @cancelled is none and not @plan.closure.period.is_over(now)
}

// A job that was finished early stays so, even if the clock is set back to before its end.
pub fn Job.can_change(self, now: Moment) -> Bool { @is_current(now) and @finished is none }

// Each plan that has been published for the job, oldest first.
pub fn Job.versions(self) -> List<Plan> {
  @amended.map(it => it.replaced) + [@finished?.replaced else @plan]
}

// A new plan for a published job, which is a draft until a supervisor publishes it.
pub data Amendment {
  plan: Plan,
  reason: Reason,
  drafted: Stamp,
  edited: Stamp? = none,
  previewed_by: List<Text> = [],  // the supervisors who have seen it as it is now
}

pub fn Job.amended_by(self, amendment: Amendment, published: Stamp) -> Job {
  Amendment { plan, reason, drafted, edited, .. } = amendment
  record = Amended { replaced: @plan, reason, drafted, edited, published }
  Job { ..self, plan, amended: @amended + [record] }
}

// Times are shown to the minute, so it ends on the last one. A period can't be empty, so in its
// first minute it ends at this instant.
pub fn Job.finished_by(self, stamp: Stamp) -> Job {
  (start, minute) = (@plan.closure.period.start, stamp.at.round_down(1m))
  end = if start < minute { minute } else { stamp.at }
  var job = Job { ..self, finished: Finish { stamp, replaced: @plan } }
  job.plan.closure.period = Period { start: if start < end { start } else { end - 1ms }, end }
  job
}
