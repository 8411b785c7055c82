// Who may see and do what. Queries and mutations ask these functions, and don't test the user
// themselves.
import calls
import server/backend { User }
import server/private_rows { Private }
import ../share/mains { Mains }
import ../share/place { Place }
import ./job { Amendment, Job }
import ./roles
import ./roles { Role }
import ./state { State }

// To `see_works` is to see the pipes, the valves and the drafts. To `plan` is to change those, and
// to `decide` is to preview, publish, finish or cancel a job. An amendment counts as a draft.
pub type Action = see_works | plan | decide | manage_people

table role_may(role: Role, action: Action) -> Bool {
  :admin      | _                     => true
  :planner    | :see_works or :plan   => true
  :supervisor | :see_works or :decide => true
  _           | _                     => false
}

pub fn may(user: User, action: Action) -> Bool { role_may(roles.with_rank(user.role), action) }

table refusal(action: Action) -> Str {
  :see_works     => "Only the utility's planners and supervisors can see this."
  :plan          => "Only a planner can change the network or a draft."
  :decide        => "Only a supervisor can preview, publish, finish or cancel a job."
  :manage_people => "Only an admin can manage accounts."
}

pub fn permit(user: User, action: Action) {
  if not may(user, action) { fail calls.forbidden(refusal(action)) }
}

// ## The network

pub spec fn is_diagram_of(shown: Mains, db: State) -> Bool {
  identical(shown.network, db.network())
    and (every place in shown.places { db.places.row(place.id)?.details == place.details })
    and every (id, saved) in db.places.entries() {
      any place in shown.places { place.id == id and place.details == saved.details }
    }
}

pub fn mains(db: State, user: User) -> Mains {
  claim if succeeds { user.role >= Role.planner.rank and is_diagram_of(result, db) }

  permit(user, :see_works)
  places = db.places.all()
    .to_list()
    .map(((id, saved)) => Place { id, details: saved.details, spot: saved.spot })
  Mains { places, network: db.network() }
}

pub fn place_to_change(db: State, user: User, id: Int) -> Place {
  permit(user, :plan)
  saved = db.places.get(id) else fail calls.not_found("That place has been removed.")
  Place { id, details: saved.details, spot: saved.spot }
}

// ## Jobs

// This is the only way for an export to look inside a draft or an amendment, as main.stet claims.
pub fn read_draft<T: Copy>(user: User, stored: Private<T>) -> T? {
  claim if result is not none { user.role >= Role.planner.rank }

  if may(user, :see_works) { stored.read(private_rows.read_as(state.drafts_owner)) } else { none }
}

// Every job, published or not, with its id.
pub fn jobs(db: State, user: User) -> List<(Text, Job)> {
  claim if succeeds {
    every id: Text {
      (if db.draft(id) is some(draft) { result.has((id, draft)) })
        and (if db.notices.row(id) is some(notice) { result.has((id, notice)) })
    }
  }

  permit(user, :see_works)
  drafts =
    db.drafts.all().to_list().filter_map(((id, stored)) => (id, try read_draft(user, stored)))
  drafts + db.notices.all().to_list()
}

pub fn job(db: State, user: User, id: Str, action: Action) -> Job {
  permit(user, action)
  if db.notices.get(id) is some(notice) { return notice }
  if db.drafts.get(id) is some(stored) and read_draft(user, stored) is some(draft) { return draft }
  fail calls.not_found("That job has been deleted.")
}

// A draft that can still be changed or published.
pub fn open_draft(db: State, user: User, id: Str, action: Action) -> Job {
  found = job(db, user, id, action)
  if found.cancelled is not none { fail calls.invalid("That job has already been cancelled.") }
  if db.notices.has(id) { fail calls.invalid("That job has already been published.") }
  found
}

// A published job that can still be changed.
pub fn open_notice(db: State, user: User, id: Str, now: Moment, action: Action) -> Job {
  found = job(db, user, id, action)
  if found.cancelled is not none { fail calls.invalid("That job has already been cancelled.") }
  if not db.notices.has(id) { fail calls.invalid("That job hasn't been published.") }
  if not found.can_change(now) { fail calls.invalid("That job is already over.") }
  found
}

// ## Amendments

// This is none once the amendment has lapsed.
pub fn waiting_amendment(db: State, user: User, id: Str, now: Moment) -> Amendment? {
  if db.has_lapsed(id, now) { none } else { read_draft(user, try db.amendments.get(id)) }
}

pub fn amendment(db: State, user: User, id: Str, now: Moment, action: Action) -> Amendment {
  permit(user, action)
  waiting_amendment(db, user, id, now) else fail calls.invalid("That job has no amendment waiting.")
}

// ## Residents

// A street that has since been removed is left out, but not one that's now another kind of place.
pub fn followed_places(db: State, user: User) -> List<Int> {
  stored = db.following.get(user.id) else return []
  own = stored.read(private_rows.read_as(user.id)) else panic("a row is saved under its owner's id")
  own.streets.filter(id => db.places.has(id))
}
