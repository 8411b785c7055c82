// The other jobs that one job has to be weighed against.
import ../../share/forecast { Closure }
import ../../share/impact
import ../../share/impact { Impact }
import ../../share/mains { Mains }
import ../../share/period { Period }
import ../../share/plan { Plan }
import ../../src/jobs { ShownJob }

// `amended` is `published` with each waiting amendment in its job's place.
pub data OtherJobs { published: List<Plan>, drafts: List<Plan>, amended: List<Plan> = [] }

pub fn OtherJobs.new(all: [ShownJob], own_id: Str) -> OtherJobs {
  others = all.filter(job => job.id != own_id)
  published = others.filter(job => job.status is :published | :under_way | :finished)
  OtherJobs {
    published: published.map(job => job.plan),
    drafts: others.filter(job => job.status is :draft).map(job => job.plan),
    amended: published.map(job => job.amendment?.plan else job.plan),
  }
}

// `impacts` is what a job cuts off given the published jobs, and `clashes` is what else it would if
// the other drafts were published too.
pub data Effects { impacts: List<Impact>, clashes: List<Impact> }

pub fn OtherJobs.effects(self, mains: Mains, own: Closure) -> Effects {
  impacts = impact.impacts(mains, own, @published)

  // The drafts go first, so that they're let off when a published job is reason enough.
  with_drafts = impact.impacts(mains, own, @drafts + @published)
  clashes = with_drafts.filter_map(found => beyond(found, impacts))
  if @amended.all(plan => not plan.closure.period.overlaps(own.period) or @published.has(plan)) {
    return Effects { impacts, clashes }
  }

  // An amendment can take a clash away, but only once it's published, so both lists count.
  with_amendments = impact.impacts(mains, own, @drafts + @amended)
  known = impacts + clashes
  Effects { impacts, clashes: clashes + with_amendments.filter_map(found => beyond(found, known)) }
}

// Keeps just the streets that aren't already known to be dry for all of the period.
fn beyond(found: Impact, known: [Impact]) -> Impact? {
  Period { start, end } = found.period
  throughout = known.filter(it => it.period.start <= start and end <= it.period.end)
  listed = Set.of(throughout.flat_map(it => it.streets))
  streets = found.streets.filter(street => not listed.has(street))
  if streets.is_empty() { none } else { Impact { ..found, streets } }
}
