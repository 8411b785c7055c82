// Where a supervisor publishes an amendment, or finishes a job early.
import widgets/dialog
import widgets/toasts
import ../../src/jobs { ShownJob }
import ../../src/revising { RevisionPreview, Revision }
import ./altered_streets { StreetTable, summary }
import ./plan_changes { PlanChanges }

// The preview stays as it was when it was asked for, so nothing changes while it's being read.
pub view RevisionDialog(
  job: ShownJob,
  preview: RevisionPreview,
  on.look_again: Revision,
  on.close,
) {
  live shown = preview.shown
  live revision: Revision = if @shown.amendment is none { :finish } else { :amend }
  live is_outdated =
    job.plan != @shown.published or (@revision is :amend and job.amendment != @shown.amendment)

  fn confirm() {
    message = if @revision is :amend {
      "The amendment is published."
    } else {
      "The job is finished."
    }

    await Server.revising.confirm(job.id, @revision, preview.confirmation)
    toasts.show(message, kind: :success)
    await on.close()
  }

  <dialog.Dialog class="revision" aria-label="Preview" on.close={on.close()}>
    <hgroup>
      if @revision is :amend {
        <h2>"Amend “{@shown.published.title}”?"</h2>
      } else {
        <h2>"Finish “{@shown.published.title}” now?"</h2>
      }
      <p>{summary(@shown.streets)}</p>
    </hgroup>
    <div class="stack details">
      if @shown.amendment is some(amendment) {
        <PlanChanges
          published={@shown.published}
          amendment={amendment}
          now={preview.confirmation.at}
          only_changes={true}
        />
      } else {
        <p>
          "Its valves will count as open from now on. "
          if job.amendment is not none { "The amendment that's waiting will lapse. " }
          "This can't be undone."
        </p>
      }
      if not @shown.streets.is_empty() {
        <StreetTable altered={@shown.streets} now={preview.confirmation.at}/>
      }
    </div>

    // The table is outside the form, so that Enter in its search box doesn't go ahead.
    <form on.submit={await confirm()}>
      if @is_outdated {
        <p class="alert warning" role="alert">
          "Someone has just changed this. Look again before you go ahead."
        </p>
      }
      <footer>
        <button type="button" class="ghost" autofocus on.click={on.close()}>"Not now"</button>
        <button type="button" on.click={on.look_again(@revision)}>"Look again"</button>
        <button class="primary" disabled={@is_outdated}>
          if @revision is :amend { "Publish" } else { "Finish it" }
        </button>
      </footer>
    </form>
  </dialog.Dialog>
}
