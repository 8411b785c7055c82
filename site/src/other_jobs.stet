// The other jobs that one job has to be weighed against.
import ../../share/forecast { Closure }
import ../../share/impact
import ../../share/impact { Impact }
import ../../share/mains { Mains }
import ../../share/plan { Plan }
import ../../src/jobs { ShownJob }

pub data OtherJobs { published: List<Plan>, drafts: List<Plan> }

pub fn OtherJobs.new(all: [ShownJob], own_id: Str) -> OtherJobs {
  others = all.filter(job => job.id != own_id)
  OtherJobs {
    published: others
      .filter(job => job.status is :published | :under_way | :finished)
      .map(job => job.plan),
    drafts: others.filter(job => job.status is :draft).map(job => job.plan),
  }
}

// What else a job would cut off if the other drafts were published too. The drafts go first, since
// those are then the first to be let off when a published job is reason enough.
pub fn OtherJobs.clashes(self, mains: Mains, own: Closure) -> List<Impact> {
  impact.impacts(mains, own, @drafts + @published)
    .filter(found => @drafts.any(draft => found.overlaps.has(draft.title)))
}
