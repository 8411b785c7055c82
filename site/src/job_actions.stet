// The buttons on a job's screen. Each person is offered only what the server would accept.
import calls
import router
import widgets/dialog
import ../../src/amending { Proposal }
import ../../src/drafting
import ../../src/jobs { ShownJob }
import ../../src/publishing { Preview, Standing }
import ../../src/revising { Revision, RevisionPreview }
import ./decision_dialogs { CancelDialog, PreviewDialog }
import ./revision_dialog { RevisionDialog }

pub view PlannerActions(job: ShownJob) {
  live decision = calls.deciding_on(job.plan)

  fn delete() {
    if await dialog.confirm(
      "Delete “{job.plan.title}”?",
      accept: "Delete it",
      is_destructive: true,
    ) {
      await Server.drafting.delete(job.id, @decision.seen)
      router.replace("/jobs")
    }
  }

  <a class="button ghost" href="/new-job?like={job.id}">"Copy to a new draft"</a>
  if job.status is :draft | :expired {
    <button class="ghost" on.click={await delete()}>"Delete"</button>
    <a class="button" href="/jobs/{job.id}/edit">"Edit"</a>
  }
  if job.status is :published | :under_way {
    <a class="button" href="/jobs/{job.id}/amend">
      if job.amendment is none { "Amend" } else { "Edit the amendment" }
    </a>
  }
}

pub view DiscardButton(id: Str, amendment: Proposal) {
  live decision = calls.deciding_on(amendment)

  fn discard() {
    if await dialog.confirm("Discard this amendment?", accept: "Discard it", is_destructive: true) {
      await Server.amending.discard(id, @decision.seen)
    }
  }

  <button class="ghost end" on.click={await discard()}>"Discard"</button>
}

pub view SupervisorActions(job: ShownJob, now: Moment) {
  live decision =
    calls.deciding_on(Standing { plan: job.plan, is_published: job.status is not :draft })
  var preview: Preview? = none
  var is_cancelling = false

  fn look() {
    @preview = none
    @preview = await Server.publishing.preview(job.id)
  }

  <button on.click={@is_cancelling = true}>"Cancel job"</button>
  if job.status is :draft {
    <button class="primary" on.click={await look()}>"Preview and publish"</button>
  } else {
    <RevisionActions job={job} now={now}/>
  }
  if @preview is some(preview) {
    <PreviewDialog
      job={job}
      preview={preview}
      now={now}
      on.look_again={await look()}
      on.close={@preview = none}
    />
  }
  if @is_cancelling {
    <CancelDialog id={job.id} seen={@decision.seen} on.close={@is_cancelling = false}/>
  }
}

view RevisionActions(job: ShownJob, now: Moment) {
  var preview: RevisionPreview? = none

  fn look(revision: Revision) {
    @preview = none
    await Server.revising.begin_preview(job.id, revision)
    @preview = await Server.revising.preview(job.id, revision)
  }

  if job.status is :under_way {
    <button on.click={await look(:finish)}>"Finish early"</button>
  }
  if job.amendment is some(amendment) and not amendment.plan.closure.period.is_over(now) {
    <button class="primary" on.click={await look(:amend)}>"Preview the amendment"</button>
  }
  if @preview is some(preview) {
    <RevisionDialog
      job={job}
      preview={preview}
      on.look_again={await look(value)}
      on.close={@preview = none}
    />
  }
}
