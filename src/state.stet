// What the server saves, and the rules that it follows. Rows are held in memory, and each change is
// synced to a log on disk before the reply is sent.
part references
part rules/jobs
part rules/network
part rules/people
part rules/previews
part rules/references
part rules/revisions

import server/members
import server/private_rows { Private }
import server/saved_state
import server/store
import ../share/place { PlaceDetails, Spot }
import ../share/plan { Plan }
import ../share/reference { Reference }
import ../share/supply { Network, Pipe }
import ./alerts
import ./board
import ./job { Amendment, Job }
import ./roles { Role }
import ./rules/actor { Actor }

// A form shows the message that follows each `where`.
pub type UserName = Text
  where not it.is_blank() and it.char_count() <= 100, "Enter a name of up to 100 characters."

pub data SavedPlace { details: PlaceDetails, spot: Spot }

pub data PipeEnds { from: Int, to: Int } where from != to

// A job's plan when a supervisor last previewed finishing it.
pub data FinishPreview { plan: Plan }

pub data Following { streets: List<Int> }

pub data FollowingIndexes { street: store.Index<Int> }

pub FollowingIndexes is store.Indexes<Text, Private<Following>> {
  fn add_keys(edit self, _user_id: Text, stored: Private<Following>) {
    claim every id: Int {
      @street.has(id) == ((old @street).has(id) or lists_street(stored, id))
    }

    for id in stored.read_for_index(@street).streets { @street.add(id) }
  }
}

spec fn lists_street(stored: Private<Following>, id: Int) -> Bool {
  stored.read(private_rows.read_as(stored.owner)) is some(own) and own.streets.has(id)
}

pub type State {
  // By user id. Show these to others, and not email addresses.
  pub names: store.Table<Text, UserName> = store.Table(),
  pub places: store.Table<Int, SavedPlace> = store.Table(),  // by id
  pub pipes: store.Table<Text, PipeEnds> = store.Table(),    // by the valve's tag

  // A job moves from the first of these to the second when it's published, and keeps its id.
  pub drafts: store.Table<Text, Private<Job>> = store.Table(),
  pub notices: store.Table<Text, Job> = store.Table(),

  // By the id of a published job.
  pub references: store.Table<Text, Reference> = store.Table(),

  // By the job's id. These haven't been published, and may have lapsed.
  pub amendments: store.Table<Text, Private<Amendment>> = store.Table(),

  // By the ids of a job and a supervisor.
  pub finish_previews: store.Table<(Text, Text), FinishPreview> = store.Table(),

  // By user id. These are private, since they say where someone lives.
  pub following: store.Table<Text, Private<Following>, store.InMemory, FollowingIndexes> =
    store.Table(),

  // Residents see a street's id, and gaps in those from `tx.new_id` would let them count drafts.
  pub last_place_id: Int = 0,
}

pub State is store.Tables

// Drafts belong to the staff as a whole, and not to whoever wrote them.
pub const drafts_owner = "staff"

pub fn State.add_draft(edit self, id: Str, take job: Job) {
  @drafts.insert(id, Private(drafts_owner, job))
}

pub fn State.put_draft(edit self, id: Str, take job: Job) {
  @drafts.put(id, Private(drafts_owner, job))
}

pub fn State.put_amendment(edit self, id: Str, take amendment: Amendment) {
  @amendments.put(id, Private(drafts_owner, amendment))
}

pub spec fn State.draft(self, id: Str) -> Job? {
  opened(@drafts.row(id), private_rows.read_as(drafts_owner))
}

pub spec fn State.amendment(self, id: Str) -> Amendment? {
  opened(@amendments.row(id), private_rows.read_as(drafts_owner))
}

// Whether it's too late for an amendment to the job that has this id.
pub fn State.has_lapsed(self, id: Str, now: Moment) -> Bool {
  @notices.get(id) is some(job) and not job.can_change(now)
}

pub spec fn State.follows(self, user_id: Str, street: Int) -> Bool {
  @following.row(user_id) is some(stored) and lists_street(stored, street)
}

// This is none for a reservoir or a junction, too.
pub fn State.street(self, id: Int) -> SavedPlace? {
  place = try @places.get(id)
  if place.details.kind is :street { place } else { none }
}

pub fn State.network(self) -> Network {
  // The board and its claims both call this, so only these would notice a mistake in it.
  claim every id: Int {
    result.reservoirs.has(id) == (@places.row(id)?.details.kind == :reservoir)
  }

  claim every pipe: Pipe {
    result.pipes.has(pipe)
      == (@pipes.row(pipe.valve) is some(ends) and ends.from == pipe.from and ends.to == pipe.to)
  }

  reservoirs = @places.all().to_list().filter(((_, place)) => place.details.kind is :reservoir)
  Network {
    reservoirs: reservoirs.map(((id, _)) => id),
    pipes: @pipes.all()
      .to_list()
      .map(((valve, ends)) => Pipe { valve, from: ends.from, to: ends.to }),
  }
}

// Finds a valve that a plan closes, but that isn't in the network.
pub fn State.missing_valve(self, plan: Plan) -> Text? {
  claim (result is none) == every valve in plan.closure.valves { @pipes.row(valve) is not none }

  plan.closure.valves.first_where(valve => not @pipes.has(valve))
}

// Finds a place that has no route to a reservoir even with every valve open.
pub fn State.stranded_place(self) -> SavedPlace? {
  supplied = @network().supplied([])
  @places.get(try @places.all().keys().first_where(id => not supplied.has(id)))
}

pub const database = saved_state.Database<State>.new()

// Users sign in with an email address that they've shown is theirs. Their session is in a cookie.
pub const store_options: saved_state.Options = saved_state.Options {
  members: members.Options {
    token_transport: :cookie,
    names: :confirmed_emails,
    // This lets one admin remove another who has left.
    top_role: Role.admin.rank,
  },
}

pub State is saved_state.Stored {
  keeps_members = true
  keeps_jobs = true
  staff_role = Role.admin.rank  // The lowest rank for an export that takes `Staff`.

  // This is part of every change, so no mutation can alter the board without telling anyone.
  fn add_to_change(before: State, edit after: State, edit tx: saved_state.Tx) {
    // This spares most changes the work of two forecasts.
    is_board_spared = after.notices.all_changes(before.notices, (_, _, _) => false)
      and after.pipes.all_changes(before.pipes, (_, _, _) => false)
      and after.places.all_changes(
        before.places,
        (_, was, place) => was?.details.kind == place?.details.kind,
      )

    if not tx.skips_proof {
      // Every mutation has to prove that this shortcut misses none of its edits.
      proved require if is_board_spared { board.have_same_board_rows(before, after) }
    }

    if not is_board_spared { alerts.queue_for_change(before, after, edit tx) }
  }

  // This runs after every change, whichever mutation, job or sign-up made it. If a rule is broken,
  // nothing is saved. Each of these groups has a file in rules/, with all of its helpers.
  fn rules(before: State, after: State, edit tx: saved_state.Tx) {
    // A new table won't compile until it's listed here, so that it isn't left without a rule.
    State {
      names: _,
      places: _,
      pipes: _,
      drafts: _,
      notices: _,
      references: _,
      amendments: _,
      finish_previews: _,
      following: _,
      last_place_id: _,
    } = after

    actor = Actor { id: tx.user_id, rank: tx.role }
    reader = private_rows.read_as(drafts_owner)

    keep_people_rules(before, after, actor, edit tx)
    keep_job_rules(before, after, actor, reader, edit tx)
    keep_preview_rule(before, after, actor, reader, edit tx)
    keep_revision_rules(before, after, actor, reader, edit tx)
    keep_reference_rules(before, after, edit tx)
    keep_network_rules(before, after, actor, reader, edit tx)

    // Together, the rules leave no way for two jobs to share a reference, or for a current job to
    // lose a valve. These lines have to stay here. The groups' `proved require` lines only pass on
    // to each mutation's proof while this function has one of its own.
    if not tx.skips_proof {
      proved require if before.has_distinct_references() { after.has_distinct_references() }
      proved require if before.has_every_needed_valve(tx.now) {
        after.has_every_needed_valve(tx.now)
      }
    }
  }

  // These are tested after every change too, and on the rows that a new release starts with.
  fn invariants(before: State, after: State, edit checks: saved_state.Checks) {
    State { places, pipes, .. } = after
    is_unchanged = places.all_changes(before.places, (_, _, _) => false)
      and pipes.all_changes(before.pipes, (_, _, _) => false)

    checks.guard_rule(
      "a pipe joins places that exist",
      is_unchanged
        or pipes.all().values().all(ends => places.has(ends.from) and places.has(ends.to)),
    )
    checks.guard_rule(
      "every place has a route to a reservoir",
      is_unchanged or after.stranded_place() is none,
    )
  }
}

// A row is none before it's added, and after it's removed.
fn opened<T: Copy>(row: Private<T>?, reader: private_rows.Reader) -> T? { (try row).read(reader) }
