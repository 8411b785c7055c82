// The buttons on a job's screen. Each person is offered only what the server would accept.
import calls
import router
import widgets/dialog
import ../../src/drafting
import ../../src/jobs { ShownJob }

pub view PlannerActions(job: ShownJob) {
  live decision = calls.deciding_on(job.plan)

  fn delete() {
    if await dialog.confirm(
      "Delete “{job.plan.title}”?",
      accept: "Delete it",
      is_destructive: true,
    ) {
      await Server.drafting.delete(job.id, @decision.seen)
      router.replace("/jobs")
    }
  }

  <a class="button ghost" href="/new-job?like={job.id}">"Copy to a new draft"</a>
  if job.status is :draft | :expired {
    <button class="ghost" on.click={await delete()}>"Delete"</button>
    <a class="button" href="/jobs/{job.id}/edit">"Edit"</a>
  }
}
