// What the server saves, and the rules that it follows. Rows are held in memory, and each change is
// synced to a log on disk before the reply is sent.
import server/members
import server/private_rows { Private }
import server/saved_state
import server/store
import ../share/place { PlaceDetails, Spot }
import ../share/supply { Network, Pipe }
import ./job { Job }
import ./roles { Role }

// A form shows the message that follows each `where`.
pub type UserName = Text
  where not it.is_blank() and it.char_count() <= 100, "Enter a name of up to 100 characters."

pub data SavedPlace { details: PlaceDetails, spot: Spot }

pub data PipeEnds { from: Int, to: Int } where from != to

pub type State {
  // By user id. Show these to others, and not email addresses.
  pub names: store.Table<Text, UserName> = store.Table(),
  pub places: store.Table<Int, SavedPlace> = store.Table(),     // by id
  pub pipes: store.Table<Text, PipeEnds> = store.Table(),       // by the valve's tag
  pub drafts: store.Table<Text, Private<Job>> = store.Table(),  // by id

  // Residents see a street's id, and gaps in those from `tx.new_id` would let them count drafts.
  pub last_place_id: Int = 0,
}

pub State is store.Tables

// Drafts belong to the staff as a whole, and not to whoever wrote them.
pub const drafts_owner = "staff"

pub fn State.add_draft(edit self, id: Str, take job: Job) {
  @drafts.insert(id, Private(drafts_owner, job))
}

pub fn State.put_draft(edit self, id: Str, take job: Job) {
  @drafts.put(id, Private(drafts_owner, job))
}

pub fn State.network(self) -> Network {
  reservoirs = @places.all().to_list().filter(((_, place)) => place.details.kind is :reservoir)
  Network {
    reservoirs: reservoirs.map(((id, _)) => id),
    pipes: @pipes.all()
      .to_list()
      .map(((valve, ends)) => Pipe { valve, from: ends.from, to: ends.to }),
  }
}

// Finds a place that has no route to a reservoir even with every valve open.
pub fn State.stranded_place(self) -> SavedPlace? {
  supplied = @network().supplied([])
  @places.get(try @places.all().keys().first_where(id => not supplied.has(id)))
}

pub const database = saved_state.Database<State>.new()

// Users sign in with an email address that they've shown is theirs. Their session is in a cookie.
pub const store_options: saved_state.Options = saved_state.Options {
  members: members.Options {
    token_transport: :cookie,
    names: :confirmed_emails,
    // This lets one admin remove another who has left.
    top_role: Role.admin.rank,
  },
}

pub State is saved_state.Stored {
  keeps_members = true
  keeps_jobs = true
  staff_role = Role.admin.rank  // The lowest rank for an export that takes `Staff`.

  // This runs after every change, whichever mutation, job or sign-up made it. If a rule is broken,
  // nothing is saved.
  fn rules(before: State, after: State, edit tx: saved_state.Tx) {
    // A new table won't compile until it's listed here.
    State { names, places, pipes, drafts, last_place_id: _ } = after
    may_plan = tx.role == Role.planner.rank or tx.role >= Role.admin.rank

    only_own_name = names.all_changes(before.names, (member_id, _, _) => member_id == tx.user_id)
    tx.guard_rule(
      "only an admin can set someone else's name",
      only_own_name or tx.role >= Role.admin.rank,
    )

    only_planners_lay_pipes = places.all_changes(before.places, (_, _, _) => may_plan)
      and pipes.all_changes(before.pipes, (_, _, _) => may_plan)
    kept_only_planners_lay_pipes =
      tx.keeps_rule("only a planner changes the network", only_planners_lay_pipes)
    proved require kept_only_planners_lay_pipes

    only_planners_draft = drafts.all_changes(before.drafts, (_, _, _) => may_plan)
    kept_only_planners_draft =
      tx.keeps_rule("only a planner writes, edits or deletes a draft", only_planners_draft)
    proved require kept_only_planners_draft
  }

  // These are tested after every change too, and on the rows that a new release starts with.
  fn invariants(before: State, after: State, edit checks: saved_state.Checks) {
    State { places, pipes, .. } = after
    is_unchanged = places.all_changes(before.places, (_, _, _) => false)
      and pipes.all_changes(before.pipes, (_, _, _) => false)

    checks.guard_rule(
      "a pipe joins places that exist",
      is_unchanged
        or pipes.all().values().all(ends => places.has(ends.from) and places.has(ends.to)),
    )
    checks.guard_rule(
      "every place has a route to a reservoir",
      is_unchanged or after.stranded_place() is none,
    )
  }
}
