// Where a planner drafts a job or an amendment, and sees what it would cut off as they pick its
// valves.
import drafts
import editing { Draft }
import router
import ../../share/forecast { Closure }
import ../../share/mains { Mains }
import ../../share/period { Period }
import ../../share/plan { PlanForm }
import ../../share/sast
import ../../src/amending
import ../../src/board
import ../../src/drafting
import ../../src/jobs
import ../../src/network
import ./job_diagram { JobDiagram }
import ./job_effects { JobEffects }
import ./layout { Field, Layout }
import ./other_jobs { OtherJobs }
import ./valve_picker { SavedValves, ValvePicker, is_tag }

// `like` is the id of a job to copy.
view NewJobScreen(like: Text? = none) at "/new-job" in Layout {
  live suggested = await Server.drafting.suggestion(like)
  live all = await Server.jobs.list()
  live mains = await Server.network.mains()
  live now = await Server.board.minute()
  var draft = Draft<PlanForm>.blank().preset((edit new) => fill_in(edit new, @suggested, @now))

  <title>"New job"</title>
  <h1>"New job"</h1>
  <form
    class="full-width"
    edits={edit @draft}
    key={like else ""}
    on.submit={
      id = await Server.drafting.add(form)
      router.push("/jobs/{id}")
    }
  >
    <drafts.Autosave name="new job {like else ""}"/>
    <PlanFields
      draft={edit @draft}
      saved={none}
      mains={@mains}
      others={OtherJobs(@all, "")}
      now={@now}
      on.cancel={router.push("/jobs")}
    />
  </form>
}

// With nothing to copy, a job is for the day after tomorrow, which leaves time to warn people.
fn fill_in(edit draft: Draft<PlanForm>, original: PlanForm?, now: Moment) {
  if original is some(typed) { return draft.set(typed) }
  day = sast.start_of_day(now) + 48h
  draft.start_date.set(sast.date(day))
  draft.start_time.set(sast.time_of_day(day + 8h))
  draft.end_date.set(sast.date(day))
  draft.end_time.set(sast.time_of_day(day + 16h))
}

view EditJobScreen(id: Text) at "/jobs/{id}/edit" in Layout {
  live saved = await Server.drafting.to_edit(id)
  live all = await Server.jobs.list()
  live mains = await Server.network.mains()
  live now = await Server.board.minute()
  var draft = Draft.of(@saved)

  <title>"Edit a draft"</title>
  <h1>"Edit a draft"</h1>
  <form
    class="full-width"
    edits={edit @draft}
    key={id}
    on.submit={
      await Server.drafting.change(id, form)
      router.push("/jobs/{id}")
    }
  >
    <drafts.Autosave name="job"/>
    <PlanFields
      draft={edit @draft}
      saved={SavedValves { plan_name: "The saved draft", tags: @saved.valves }}
      mains={@mains}
      others={OtherJobs(@all, id)}
      now={@now}
      on.cancel={router.push("/jobs/{id}")}
    />
  </form>
}

view AmendJobScreen(id: Text) at "/jobs/{id}/amend" in Layout {
  live saved = await Server.amending.to_edit(id)
  live all = await Server.jobs.list()
  live mains = await Server.network.mains()
  live now = await Server.board.minute()
  live is_waiting = not @saved.reason.is_empty()
  live heading = if @is_waiting { "Edit the waiting amendment" } else { "Amend a published job" }
  live plan_name = if @is_waiting { "The saved amendment" } else { "The published plan" }
  var draft = Draft.of(@saved)

  <title>{@heading}</title>
  <hgroup>
    <h1>{@heading}</h1><p>"The published plan stands until a supervisor publishes this."</p>
  </hgroup>
  <form
    class="full-width"
    edits={edit @draft}
    key={id}
    on.submit={
      await Server.amending.save(id, form)
      router.push("/jobs/{id}")
    }
  >
    <drafts.Autosave name="amendment"/>
    <PlanFields
      draft={edit @draft.plan}
      saved={SavedValves { plan_name: @plan_name, tags: @saved.plan.valves }}
      mains={@mains}
      others={OtherJobs(@all, id)}
      now={@now}
      save_label="Save amendment"
      on.cancel={router.push("/jobs/{id}")}
    >
      <Field label="The reason, as residents will read it" value={edit @draft.reason} required/>
    </PlanFields>
  </form>
}

// `children` are any further fields.
view PlanFields(
  edit draft: Draft<PlanForm>,
  saved: SavedValves?,
  mains: Mains,
  others: OtherJobs,
  now: Moment,
  save_label: Str = "Save draft",
  children: view() = view() {},
  on.cancel,
) {
  live valves = @draft.valves.value() else []
  live closure = period_of(@draft).map(period => Closure { valves: @valves, period })

  fn toggle(tag: Text) {
    if @valves.has(tag) { return @draft.valves.set(@valves.filter(it => it != tag)) }
    @draft.valves.set(@valves + [tag])

    // Pressing the valve whose tag was typed is a way of picking it.
    if is_tag(@draft.unpicked.text(), tag) { @draft.unpicked.set("") }
  }

  <div class="with-aside aside-first">
    <div class="card stack">
      <Field label="The work, as residents will read it" value={edit @draft.title} required/>
      <div class="date-and-time">
        <Field label="Start date" type="date" value={edit @draft.start_date} required/>
        <Field label="Start time" type="time" value={edit @draft.start_time} required/>
        <Field label="End date" type="date" value={edit @draft.end_date} required/>
        <Field label="End time" type="time" value={edit @draft.end_time} required/>
      </div>
      if @closure is some(own) {
        <p class="muted">
          "That's {sast.length_text(own.period.length())}, in South African time."
        </p>
      }
      <ValvePicker
        mains={mains}
        valves={edit @draft.valves}
        unpicked={edit @draft.unpicked}
        saved={saved}
      />
      <label>
        "Advice for residents"
        <textarea
          value={edit @draft.advice}
          placeholder="Such as where the water tanker will be"
        ></textarea>
      </label>
      children()
      <div class="row">
        <button class="primary">{save_label}</button>
        <button
          type="button"
          on.click={
            form.reset()
            on.cancel()
          }
        >
          "Cancel"
        </button>
      </div>
    </div>
    <div class="stack">
      if @closure is some(own) {
        <p class="muted">"Press a valve to close it, and again to open it."</p>
        <JobDiagram
          mains={mains}
          own={own}
          published={others.published}
          is_editable={true}
          on.toggle={toggle(value)}
        />
        if not @valves.is_empty() {
          <JobEffects mains={mains} own={own} others={others} now={now}/>
        }
      } else {
        <p class="empty">"Give the job an end that's after its start, to see what it cuts off."</p>
      }
    </div>
  </div>
}

fn period_of(draft: Draft<PlanForm>) -> Period? {
  start = sast.moment(try draft.start_date.value(), try draft.start_time.value())
  end = sast.moment(try draft.end_date.value(), try draft.end_time.value())
  if start < end { Period { start, end } } else { none }
}
