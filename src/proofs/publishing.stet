// The lemmas that tie a preview to the board.
part of publishing

proof fn published_plans_are_the_notices(db: State) {
  claim every (_, job) in db.notices.entries() {
    if job.cancelled is none { published_plans(db).has(job.plan) }
  }

  claim every plan in published_plans(db) {
    any (_, job) in db.notices.entries() { job.cancelled is none and job.plan == plan }
  }
}

proof fn same_closures(db: State) {
  claim impact.closures_of(published_plans(db)) == published_closures(db)
}

proof fn new_cut_offs_are_its_doing(
  network: Network,
  own: Closure,
  before: [Closure],
  after: [Closure],
) {
  require every closure in after { closure == own or before.has(closure) }
  claim every id: Int, moment: Moment {
    if is_cut_off(network, after, id, moment) {
      is_cut_off(network, before, id, moment) or is_dried_by(network, own, before, id, moment)
    }
  } by {
    forecast.more_closures_never_bring_water(network, after, before + [own], id, moment)
    if not own.period.contains(moment) {
      forecast.more_closures_never_bring_water(network, after, before, id, moment)
    }
  }
}
