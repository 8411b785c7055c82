// Where a supervisor publishes a job or cancels it.
import calls { Seen }
import widgets/dialog
import widgets/toasts
import ../../share/plan { Plan }
import ../../share/sast
import ../../src/jobs { ShownJob }
import ../../src/publishing { Preview, Standing }
import ./impact_list { ImpactList }
import ./layout { Field }

// The preview stays as it was when it was asked for, so nothing changes while it's being read.
pub view PreviewDialog(job: ShownJob, preview: Preview, now: Moment, on.look_again, on.close) {
  live is_edited = job.plan != preview.plan

  fn publish() {
    // allow(unchecked-edit): No refresh can change a preview.
    await Server.publishing.publish(job.id, Seen.of(preview))
    toasts.show("It's on the outage board.", kind: :success)
    await on.close()
  }

  <dialog.Dialog class="preview" aria-label="Preview" on.close={on.close()}>
    <form on.submit={await publish()}>
      <hgroup><h2>{preview.plan.title}</h2><p>{summary(preview.plan, now)}</p></hgroup>
      if not preview.plan.advice.is_blank() { <p class="advice">{preview.plan.advice}</p> }
      <ImpactList impacts={preview.impacts} now={now}/>
      if @is_edited {
        <p class="alert warning" role="alert">
          "A planner has just edited this job. Look again before you publish it."
        </p>
      }
      <footer>
        <button type="button" class="ghost" autofocus on.click={on.close()}>"Not now"</button>
        <button type="button" on.click={on.look_again()}>"Look again"</button>
        <button class="primary" disabled={@is_edited}>"Publish"</button>
      </footer>
    </form>
  </dialog.Dialog>
}

fn summary(plan: Plan, now: Moment) -> Text {
  period = plan.closure.period
  warning = if period.start <= now {
    "It has already begun."
  } else {
    "That's {sast.length_text(period.start - now)} from now."
  }

  "Closes {plan.closure.valves.join(", ")} on {sast.period_text(period, now)}. {warning}"
}

pub view CancelDialog(id: Str, seen: Seen<Standing>, on.close) {
  <dialog.Dialog aria-label="Cancel this job" on.close={on.close()}>
    <form
      on.submit={
        await Server.publishing.cancel(id, seen, form)
        await on.close()
      }
    >
      <h2>"Cancel “{seen.value.plan.title}”?"</h2>
      <p class="muted">
        if seen.value.is_published {
          "Its valves will count as open from now on, and residents will read your reason."
        } else {
          "Only staff will read your reason."
        }
        " This can't be undone."
      </p>
      <Field label="Reason" name="reason" required autofocus/>
      <footer>
        <button type="button" on.click={on.close()}>"Keep it"</button>
        <button class="danger">"Cancel it"</button>
      </footer>
    </form>
  </dialog.Dialog>
}
