// The screens where a planner drafts a job, edits a draft, or amends a published job.
//
// They all ask for the jobs, the network and the time, since only a screen can await a query. One
// query for the three would send the whole network again each minute.
import drafts
import editing { Draft }
import router
import ../../share/plan { PlanForm }
import ../../share/sast
import ../../src/amending
import ../../src/board
import ../../src/drafting
import ../../src/jobs
import ../../src/network
import ./job_form { JobForm }
import ./layout { Field, Layout }
import ./other_jobs { OtherJobs }
import ./valve_picker { SavedValves }

// `like` is the id of a job to copy.
view NewJobScreen(like: Text? = none) at "/new-job" in Layout {
  live suggested = await Server.drafting.suggestion(like)
  live all = await Server.jobs.list()
  live mains = await Server.network.mains()
  live now = await Server.board.minute()
  var draft = Draft<PlanForm>.blank().preset((edit new) => fill_in(edit new, @suggested, @now))

  <JobForm
    heading="New job"
    edits={edit @draft}
    key={like else ""}
    draft={edit @draft}
    saved={none}
    mains={@mains}
    others={OtherJobs(@all, "")}
    now={@now}
    on.submit={
      id = await Server.drafting.add(form)
      router.push("/jobs/{id}")
    }
    on.cancel={router.push("/jobs")}
  >
    <drafts.Autosave name="new job {like else ""}"/>
  </JobForm>
}

// With nothing to copy, a job is for the day after tomorrow, which leaves time to warn people.
fn fill_in(edit draft: Draft<PlanForm>, original: PlanForm?, now: Moment) {
  if original is some(typed) { return draft.set(typed) }
  day = sast.start_of_day(now) + 48h
  draft.start_date.set(sast.date(day))
  draft.start_time.set(sast.time_of_day(day + 8h))
  draft.end_date.set(sast.date(day))
  draft.end_time.set(sast.time_of_day(day + 16h))
}

view EditJobScreen(id: Text) at "/jobs/{id}/edit" in Layout {
  live saved = await Server.drafting.to_edit(id)
  live all = await Server.jobs.list()
  live mains = await Server.network.mains()
  live now = await Server.board.minute()
  var draft = Draft.of(@saved)

  <JobForm
    heading="Edit a draft"
    edits={edit @draft}
    key={id}
    draft={edit @draft}
    saved={SavedValves { plan_name: "The saved draft", tags: @saved.valves }}
    mains={@mains}
    others={OtherJobs(@all, id)}
    now={@now}
    on.submit={
      await Server.drafting.change(id, form)
      router.push("/jobs/{id}")
    }
    on.cancel={router.push("/jobs/{id}")}
  >
    <drafts.Autosave name="job"/>
  </JobForm>
}

view AmendJobScreen(id: Text) at "/jobs/{id}/amend" in Layout {
  live saved = await Server.amending.to_edit(id)
  live all = await Server.jobs.list()
  live mains = await Server.network.mains()
  live now = await Server.board.minute()
  live is_waiting = not @saved.reason.is_empty()
  live plan_name = if @is_waiting { "The saved amendment" } else { "The published plan" }
  var draft = Draft.of(@saved)

  <JobForm
    heading={if @is_waiting { "Edit the waiting amendment" } else { "Amend a published job" }}
    note="The published plan stands until a supervisor publishes this."
    edits={edit @draft}
    key={id}
    draft={edit @draft.plan}
    saved={SavedValves { plan_name: @plan_name, tags: @saved.plan.valves }}
    mains={@mains}
    others={OtherJobs(@all, id)}
    now={@now}
    save_label="Save amendment"
    on.submit={
      await Server.amending.save(id, form)
      router.push("/jobs/{id}")
    }
    on.cancel={router.push("/jobs/{id}")}
  >
    <drafts.Autosave name="amendment"/>
    view more_fields() {
      <Field label="The reason, as residents will read it" value={edit @draft.reason} required/>
    }
  </JobForm>
}
