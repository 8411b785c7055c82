// What the server saves, and the rules that it follows. Rows are held in memory, and each change is
// synced to a log on disk before the reply is sent.
part references
part valve_rules

import server/members
import server/private_rows { Private }
import server/saved_state
import server/store
import ../share/place { PlaceDetails, Spot }
import ../share/plan { Plan }
import ../share/reference { Reference }
import ../share/supply { Network, Pipe }
import ./alerts
import ./job { Amendment, Job }
import ./job_rules
import ./job_rules {
  Actor, has_true_previews, is_as_previewed, is_cancelled_fairly, is_drafted_fairly,
}
import ./roles { Role }

// A form shows the message that follows each `where`.
pub type UserName = Text
  where not it.is_blank() and it.char_count() <= 100, "Enter a name of up to 100 characters."

pub data SavedPlace { details: PlaceDetails, spot: Spot }

pub data PipeEnds { from: Int, to: Int } where from != to

// A job's plan when a supervisor last previewed finishing it.
pub data FinishPreview { plan: Plan }

pub data Following { streets: List<Int> }

pub data FollowingIndexes { street: store.Index<Int> }

pub FollowingIndexes is store.Indexes<Text, Private<Following>> {
  fn add_keys(edit self, _user_id: Text, stored: Private<Following>) {
    claim every id: Int {
      @street.has(id) == ((old @street).has(id) or lists_street(stored, id))
    }

    for id in stored.read_for_index(@street).streets { @street.add(id) }
  }
}

spec fn lists_street(stored: Private<Following>, id: Int) -> Bool {
  stored.read(private_rows.read_as(stored.owner)) is some(own) and own.streets.has(id)
}

pub type State {
  // By user id. Show these to others, and not email addresses.
  pub names: store.Table<Text, UserName> = store.Table(),
  pub places: store.Table<Int, SavedPlace> = store.Table(),  // by id
  pub pipes: store.Table<Text, PipeEnds> = store.Table(),    // by the valve's tag

  // A job moves from the first of these to the second when it's published, and keeps its id.
  pub drafts: store.Table<Text, Private<Job>> = store.Table(),
  pub notices: store.Table<Text, Job> = store.Table(),

  // By the id of a published job.
  pub references: store.Table<Text, Reference> = store.Table(),

  // By the job's id. These haven't been published, and may have lapsed.
  pub amendments: store.Table<Text, Private<Amendment>> = store.Table(),

  // By the ids of a job and a supervisor.
  pub finish_previews: store.Table<(Text, Text), FinishPreview> = store.Table(),

  // By user id. These are private, since they say where someone lives.
  pub following: store.Table<Text, Private<Following>, store.InMemory, FollowingIndexes> =
    store.Table(),

  // Residents see a street's id, and gaps in those from `tx.new_id` would let them count drafts.
  pub last_place_id: Int = 0,
}

pub State is store.Tables

// Drafts belong to the staff as a whole, and not to whoever wrote them.
pub const drafts_owner = "staff"

pub fn State.add_draft(edit self, id: Str, take job: Job) {
  @drafts.insert(id, Private(drafts_owner, job))
}

pub fn State.put_draft(edit self, id: Str, take job: Job) {
  @drafts.put(id, Private(drafts_owner, job))
}

pub fn State.put_amendment(edit self, id: Str, take amendment: Amendment) {
  @amendments.put(id, Private(drafts_owner, amendment))
}

// Whether it's too late for an amendment to the job that has this id.
pub fn State.has_lapsed(self, id: Str, now: Moment) -> Bool {
  @notices.get(id) is some(job) and not job.can_change(now)
}

pub spec fn State.follows(self, user_id: Str, street: Int) -> Bool {
  @following.row(user_id) is some(stored) and lists_street(stored, street)
}

// This is none for a reservoir or a junction, too.
pub fn State.street(self, id: Int) -> SavedPlace? {
  place = try @places.get(id)
  if place.details.kind is :street { place } else { none }
}

pub fn State.network(self) -> Network {
  // The board and its claims both call this, so only these would notice a mistake in it.
  claim every id: Int {
    result.reservoirs.has(id) == (@places.row(id)?.details.kind == :reservoir)
  }

  claim every pipe: Pipe {
    result.pipes.has(pipe)
      == (@pipes.row(pipe.valve) is some(ends) and ends.from == pipe.from and ends.to == pipe.to)
  }

  reservoirs = @places.all().to_list().filter(((_, place)) => place.details.kind is :reservoir)
  Network {
    reservoirs: reservoirs.map(((id, _)) => id),
    pipes: @pipes.all()
      .to_list()
      .map(((valve, ends)) => Pipe { valve, from: ends.from, to: ends.to }),
  }
}

// Finds a valve that a plan closes, but that isn't in the network.
pub fn State.missing_valve(self, plan: Plan) -> Text? {
  claim (result is none) == every valve in plan.closure.valves { @pipes.row(valve) is not none }

  plan.closure.valves.first_where(valve => not @pipes.has(valve))
}

// Finds a place that has no route to a reservoir even with every valve open.
pub fn State.stranded_place(self) -> SavedPlace? {
  supplied = @network().supplied([])
  @places.get(try @places.all().keys().first_where(id => not supplied.has(id)))
}

pub const database = saved_state.Database<State>.new()

// Users sign in with an email address that they've shown is theirs. Their session is in a cookie.
pub const store_options: saved_state.Options = saved_state.Options {
  members: members.Options {
    token_transport: :cookie,
    names: :confirmed_emails,
    // This lets one admin remove another who has left.
    top_role: Role.admin.rank,
  },
}

pub State is saved_state.Stored {
  keeps_members = true
  keeps_jobs = true
  staff_role = Role.admin.rank  // The lowest rank for an export that takes `Staff`.

  // This is part of every change, so no mutation can alter the board without telling anyone.
  fn add_to_change(before: State, edit after: State, edit tx: saved_state.Tx) {
    // This spares most changes the work of two forecasts.
    is_board_spared = after.notices.all_changes(before.notices, (_, _, _) => false)
      and after.pipes.all_changes(before.pipes, (_, _, _) => false)
      and after.places.all_changes(
        before.places,
        (_, was, place) => was?.details.kind == place?.details.kind,
      )

    if not tx.skips_proof {
      // Every mutation has to prove that this shortcut misses none of its edits.
      proved require if is_board_spared { alerts.have_same_board_rows(before, after) }
    }

    if not is_board_spared { alerts.queue_for_change(before, after, edit tx) }
  }

  // This runs after every change, whichever mutation, job or sign-up made it. If a rule is broken,
  // nothing is saved.
  fn rules(before: State, after: State, edit tx: saved_state.Tx) {
    // A new table won't compile until it's listed here.
    State {
      names,
      places,
      pipes,
      drafts,
      notices,
      references,
      amendments,
      finish_previews,
      following,
      last_place_id: _,
    } = after

    actor = Actor { id: tx.user_id, rank: tx.role }
    reader = private_rows.read_as(drafts_owner)

    own_name = names.all_changes(before.names, (id, _, _) => id == actor.id or actor.is_admin())
    tx.guard_rule("only an admin can set someone else's name", own_name)

    own_streets = following.all_changes(before.following, (id, _, _) => id == actor.id)
    tx.guard_rule("nobody changes which streets someone else follows", own_streets)

    network = places.all_changes(before.places, (_, _, _) => actor.may_plan())
      and pipes.all_changes(before.pipes, (_, _, _) => actor.may_plan())
    kept_network = tx.keeps_rule("only a planner changes the network", network)
    proved require kept_network

    drafting = drafts.all_changes(before.drafts, (id, old_row, new_row) => {
      is_published = new_row is none and notices.has(id)
      actor.may_plan()
        or is_published
        or opened(old_row, reader)?.plan == opened(new_row, reader)?.plan
    })

    kept_drafting = tx.keeps_rule("only a planner writes, edits or deletes a draft", drafting)
    proved require kept_drafting

    previews = drafts.all_changes(before.drafts, (_, old_row, new_row) => {
      has_true_previews(actor, opened(old_row, reader), opened(new_row, reader))
    })
      and amendments.all_changes(before.amendments, (_, old_row, new_row) => {
        job_rules.has_true_amendment_previews(
          actor,
          opened(old_row, reader),
          opened(new_row, reader),
        )
      })
      and finish_previews.all_changes(before.finish_previews, ((_, by), _, _) => {
        by == actor.id and actor.may_decide()
      })

    kept_previews =
      tx.keeps_rule("a preview is a supervisor's own, and an edit undoes it", previews)
    proved require kept_previews

    amending = amendments.all_changes(before.amendments, (_, old_row, new_row) => {
      is_drafted_fairly(actor, opened(old_row, reader), opened(new_row, reader))
    })

    kept_amending = tx.keeps_rule(
      "only a planner writes or edits an amendment, and only staff discard it",
      amending,
    )
    proved require kept_amending

    publishing = notices.all_changes(before.notices, (id, old_job, new_job) => {
      old_job is not none
        or (is_as_previewed(actor, opened(before.drafts.get(id), reader), new_job)
          and not drafts.has(id))
    })

    kept_publishing = tx.keeps_rule("a supervisor publishes just what they previewed", publishing)
    proved require kept_publishing

    in_time = notices.all_changes(before.notices, (_, old_job, new_job) => {
      job = new_job else return true
      end = job.plan.closure.period.end
      tx.now < end
        or (old_job is some(was)
          and (was.plan.closure.period.end == end or job.finished is not none))
    })

    kept_in_time = tx.keeps_rule("a job whose end has passed isn't published", in_time)
    proved require kept_in_time

    revising = notices.all_changes(before.notices, (id, old_job, new_job) => {
      was = old_job else return true
      job = new_job else return false
      waiting = opened(before.amendments.get(id), reader)
      previewed = before.finish_previews.get((id, actor.id))?.plan
      (job.plan == was.plan and job.amended == was.amended and job.finished == was.finished)
        or job_rules.is_finished_as_previewed(actor, tx.now, previewed, was, job)
        or (job_rules.is_amended_as_previewed(actor, tx.now, waiting, was, job)
          and not amendments.has(id))
    })

    kept_revising =
      tx.keeps_rule("a published job only changes as its supervisor previewed", revising)
    proved require kept_revising

    history = notices.all_changes(before.notices, (_, old_job, new_job) => {
      was = old_job else return true
      new_job is some(job) and job_rules.keeps_history(was, job)
    })

    kept_history = tx.keeps_rule("no published version is lost", history)
    proved require kept_history

    final = notices.all_old_rows(before.notices, job => job.finished is none)
    kept_final = tx.keeps_rule("a job that was finished early never changes again", final)
    proved require kept_final

    cancelling = notices.all_changes(
      before.notices,
      (_, old_job, new_job) => is_cancelled_fairly(actor, old_job, new_job),
    )
      and drafts.all_changes(before.drafts, (_, old_row, new_row) => {
        is_cancelled_fairly(actor, opened(old_row, reader), opened(new_row, reader))
      })

    kept_cancelling =
      tx.keeps_rule("only a supervisor cancels a job, and it stays cancelled", cancelling)
    proved require kept_cancelling

    fixed = references.all_old_rows(before.references, _ => false)
    kept_fixed = tx.keeps_rule("a job's reference never changes", fixed)
    proved require kept_fixed

    numbering = notices.all_changes(before.notices, (id, was, _) => {
      was is not none or references.has(id)
    })
      and references.all_changes(before.references, (id, _, given) => {
        reference = given else return true
        notices.has(id) and before.next_reference() <= reference.number < after.next_reference()
      })

    kept_numbering =
      tx.keeps_rule("a job gets the next reference when it's published, and no sooner", numbering)
    proved require kept_numbering

    if not tx.skips_proof {
      proved require if before.has_distinct_references() { after.has_distinct_references() }
    }

    // A job whose valve was missing would close nothing, so the board would say that all is well.
    // That takes two rules, since it can come of saving a job or of removing a pipe.
    real_valves = drafts.all_changes(before.drafts, (_, old_row, new_row) => {
      gains_only_real_valves(after, tx.now, opened(old_row, reader), opened(new_row, reader))
    })
      and notices.all_changes(
        before.notices,
        (_, old_job, new_job) => gains_only_real_valves(after, tx.now, old_job, new_job),
      )
      and amendments.all_changes(before.amendments, (_, old_row, new_row) => {
        amends_with_real_valves(after, opened(old_row, reader), opened(new_row, reader))
      })

    kept_real_valves =
      tx.keeps_rule("a job is only saved or published with valves that exist", real_valves)
    proved require kept_real_valves

    spared = pipes.all_changes(
      before.pipes,
      (valve, _, ends) => ends is not none or not is_needed(after, reader, tx.now, valve),
    )
    kept_spared = tx.keeps_rule("a valve stays while a job is still to close it", spared)
    proved require kept_spared

    // Between them, the two leave no way for a current job to lose a valve.
    if not tx.skips_proof {
      proved require if before.has_every_needed_valve(tx.now) {
        after.has_every_needed_valve(tx.now)
      }
    }
  }

  // These are tested after every change too, and on the rows that a new release starts with.
  fn invariants(before: State, after: State, edit checks: saved_state.Checks) {
    State { places, pipes, .. } = after
    is_unchanged = places.all_changes(before.places, (_, _, _) => false)
      and pipes.all_changes(before.pipes, (_, _, _) => false)

    checks.guard_rule(
      "a pipe joins places that exist",
      is_unchanged
        or pipes.all().values().all(ends => places.has(ends.from) and places.has(ends.to)),
    )
    checks.guard_rule(
      "every place has a route to a reservoir",
      is_unchanged or after.stranded_place() is none,
    )
  }
}

fn opened<T: Copy>(row: Private<T>?, reader: private_rows.Reader) -> T? { (try row).read(reader) }
