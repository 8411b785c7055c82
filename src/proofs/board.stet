// The lemmas that let the board leave out the jobs that are over.
part of board

proof fn published_closures_are_the_notices(db: State) {
  claim every (_, job) in db.notices.entries() {
    if job.cancelled is none { published_closures(db).has(job.plan.closure) }
  }

  claim every closure in published_closures(db) {
    any (_, job) in db.notices.entries() { job.cancelled is none and job.plan.closure == closure }
  }
}

proof fn ended_closures_change_nothing(
  network: Network,
  all: [Closure],
  current: [Closure],
  now: Moment,
) {
  require every closure in current { all.has(closure) }
  require every closure in all { closure.period.end <= now or current.has(closure) }
  claim every id: Int, moment: Moment {
    if moment >= now {
      is_cut_off(network, current, id, moment) == is_cut_off(network, all, id, moment)
    }
  } by {
    forecast.more_closures_never_bring_water(network, current, all, id, moment)
    forecast.more_closures_never_bring_water(network, all, current, id, moment)
  }
}
