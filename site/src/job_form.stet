// The form for a job or an amendment, which shows what that would cut off as its valves are picked.
import editing { Draft }
import ../../share/forecast { Closure }
import ../../share/mains { Mains }
import ../../share/period { Period }
import ../../share/plan { PlanForm }
import ../../share/sast
import ./job_diagram { JobDiagram }
import ./job_effects { JobEffects }
import ./layout { Field }
import ./other_jobs { OtherJobs }
import ./valve_picker { SavedValves, ValvePicker, is_tag }

// Each screen gives the form its `edits`, its `key` and its `on.submit`, since their drafts and
// calls have different types. `draft` is the part of that draft which has the plan, and `children`
// is the screen's `Autosave`, which has to be written beside its `edits`.
pub view JobForm(
  heading: Str,
  note: Str? = none,
  edit draft: Draft<PlanForm>,
  saved: SavedValves?,
  mains: Mains,
  others: OtherJobs,
  now: Moment,
  save_label: Str = "Save draft",
  more_fields: view() = view() {},
  children: view(),
  on.cancel,
  ...form,
) {
  live valves = @draft.valves.value() else []
  live closure = period_of(@draft).map(period => Closure { valves: @valves, period })

  fn toggle(tag: Text) {
    if @valves.has(tag) { return @draft.valves.set(@valves.filter(it => it != tag)) }
    @draft.valves.set(@valves + [tag])

    // Pressing the valve whose tag was typed is a way of picking it.
    if is_tag(@draft.unpicked.text(), tag) { @draft.unpicked.set("") }
  }

  <title>{heading}</title>
  if note is some(text) {
    <hgroup><h1>{heading}</h1><p>{text}</p></hgroup>
  } else {
    <h1>{heading}</h1>
  }
  <form class="full-width" ...>
    children()
    <div class="with-aside aside-first">
      <div class="card stack">
        <Field label="The work, as residents will read it" value={edit @draft.title} required/>
        <div class="date-and-time">
          <Field label="Start date" type="date" value={edit @draft.start_date} required/>
          <Field label="Start time" type="time" value={edit @draft.start_time} required/>
          <Field label="End date" type="date" value={edit @draft.end_date} required/>
          <Field label="End time" type="time" value={edit @draft.end_time} required/>
        </div>
        if @closure is some(own) {
          <p class="muted">
            "That's {sast.length_text(own.period.length())}, in South African time."
          </p>
        }
        <ValvePicker
          mains={mains}
          valves={edit @draft.valves}
          unpicked={edit @draft.unpicked}
          saved={saved}
        />
        <label>
          "Advice for residents"
          <textarea
            value={edit @draft.advice}
            placeholder="Such as where the water tanker will be"
          ></textarea>
        </label>
        more_fields()
        <div class="row">
          <button class="primary">{save_label}</button>
          <button
            type="button"
            on.click={
              form.reset()
              on.cancel()
            }
          >
            "Cancel"
          </button>
        </div>
      </div>
      <div class="stack">
        if @closure is some(own) {
          <p class="muted">"Press a valve to close it, and again to open it."</p>
          <JobDiagram
            mains={mains}
            own={own}
            published={others.published}
            is_editable={true}
            on.toggle={toggle(value)}
          />
          if not @valves.is_empty() {
            <JobEffects mains={mains} own={own} others={others} now={now}/>
          }
        } else {
          <p class="empty">
            "Give the job an end that's after its start, to see what it cuts off."
          </p>
        }
      </div>
    </div>
  </form>
}

fn period_of(draft: Draft<PlanForm>) -> Period? {
  start = sast.moment(try draft.start_date.value(), try draft.start_time.value())
  end = sast.moment(try draft.end_date.value(), try draft.end_time.value())
  if start < end { Period { start, end } } else { none }
}
