// A job as it's saved.
import ../share/plan { Plan }

// Who did something, by their account's id, and when.
pub data Stamp { by: Text, at: Moment }

pub data Job { plan: Plan, drafted: Stamp, edited: Stamp? = none }

// Whether its valves are still to be closed, or are closed now.
pub fn Job.is_current(self, now: Moment) -> Bool { not @plan.closure.period.is_over(now) }
