// The calls that the page makes for each step in a job's life. Each takes whoever is to make it, so
// a scene can try it as someone who mayn't.
import calls { Edit, Seen }
import server/scenarios { TestClient }
import ../../share/plan { Plan, PlanForm }
import ../amending { AmendmentForm, Proposal }
import ../drafting
import ../jobs
import ../publishing { Preview }
import ../revising { Revision, RevisionPreview }

pub fn plan_of(staff: TestClient, id: Str) -> Plan {
  staff.send(Server.jobs.list()).first_where(job => job.id == id)?.plan
    else panic("it isn't listed")
}

// ## Drafts

pub fn rewrite(planner: TestClient, id: Str, typed: PlanForm) {
  _ = planner.send(Server.drafting.change(id, Edit.of(plan_of(planner, id).as_form(), typed)))
}

pub fn preview_draft(client: TestClient, id: Str) -> Preview {
  client.send(Server.publishing.preview(id))
}

pub fn publish_draft(client: TestClient, id: Str, seen: Preview) {
  client.send(Server.publishing.publish(id, Seen.of(seen)))
}

// ## Amendments

// Drafts an amendment, or edits the one that's waiting.
pub fn amend(planner: TestClient, id: Str, plan: PlanForm, reason: Str = "The parts are late") {
  was = planner.send(Server.amending.to_edit(id))
  _ = planner.send(Server.amending.save(id, Edit.of(was, AmendmentForm { plan, reason })))
}

pub fn waiting_for(staff: TestClient, id: Str) -> Proposal? {
  staff.send(Server.jobs.one(id)).amendment
}

pub fn discard_amendment(staff: TestClient, id: Str) {
  seen = waiting_for(staff, id) else panic("there's no amendment")
  staff.send(Server.amending.discard(id, Seen.of(seen)))
}

// ## Revisions
// A revision publishes a job's amendment, or finishes the job early.

pub fn preview_revision(client: TestClient, id: Str, revision: Revision) -> RevisionPreview {
  client.send(Server.revising.begin_preview(id, revision))
  client.send(Server.revising.preview(id, revision))
}

pub fn confirm_revision(client: TestClient, id: Str, seen: RevisionPreview) {
  revision: Revision = if seen.shown.amendment is none { :finish } else { :amend }
  client.send(Server.revising.confirm(id, revision, seen.confirmation))
}

pub fn revise(client: TestClient, id: Str, revision: Revision) {
  confirm_revision(client, id, preview_revision(client, id, revision))
}
