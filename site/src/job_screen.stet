// One job: what it closes, who goes dry, and what has happened to it.
import ../../share/mains { Mains }
import ../../share/plan { Plan }
import ../../share/sast
import ../../src/account
import ../../src/amending { Proposal }
import ../../src/board
import ../../src/jobs { ShownJob }
import ../../src/network
import ./job_actions { DiscardButton, PlannerActions, SupervisorActions }
import ./job_diagram { JobDiagram }
import ./job_effects { JobEffects }
import ./layout { Layout }
import ./other_jobs { OtherJobs }
import ./plan_changes { PlanChanges }

view JobScreen(id: Text) at "/jobs/{id}" in Layout {
  live job = await Server.jobs.one(id)
  live all = await Server.jobs.list()
  live mains = await Server.network.mains()
  live now = await Server.board.minute()
  live me = await Server.account.me()
  live allowed = @me?.allowed else []
  live closure = @job.plan.closure
  live others = OtherJobs(@all, id)

  <title>{@job.plan.title}</title>
  <header>
    <hgroup>
      <h1>
        {@job.plan.title}
        if @job.reference is some(it) { " " <span class="reference">{it.text()}</span> }
      </h1>
      <p class="row">
        <span class="badge {@job.status.tone}">{@job.status.label}</span>
        <span>
          "{sast.period_text(@closure.period, @now)} ({sast.length_text(@closure.period.length())})"
        </span>
      </p>
    </hgroup>
    if @allowed.has(:plan) { <PlannerActions job={@job}/> }
    if @allowed.has(:decide) and @job.status.is_current() {
      <SupervisorActions job={@job} now={@now}/>
    }
  </header>
  if @job.amendment is some(amendment) {
    <WaitingAmendment job={@job} amendment={amendment} now={@now}/>
  }
  <div class="with-aside">
    <div class="stack">
      if not @job.status.is_current() {
        <p class="alert">
          "This job isn't on the board. Below is what it would do to the network as it is today."
        </p>
      }
      <JobDiagram mains={@mains} own={@closure} published={@others.published}/>
      <JobEffects mains={@mains} own={@closure} others={@others} now={@now}/>
    </div>
    <JobFacts job={@job} mains={@mains} now={@now}/>
  </div>
}

view WaitingAmendment(job: ShownJob, amendment: Proposal, now: Moment) {
  <div class="card stack amendment">
    <div class="row">
      <hgroup>
        <h2>"Amendment waiting"</h2>
        <p>"Residents haven't been told. The rest of this screen is about the published plan."</p>
      </hgroup>
      <DiscardButton id={job.id} amendment={amendment}/>
    </div>
    if amendment.plan.closure.period.is_over(now) {
      <p class="alert warning">"Its period has passed, so it needs new dates to be published."</p>
    }
    <PlanChanges published={job.plan} amendment={amendment} now={now}/>
  </div>
}

view JobFacts(job: ShownJob, mains: Mains, now: Moment) {
  <aside class="card stack facts">
    <h2>"Valves to close"</h2>
    <ul class="list valves">
      for valve in job.plan.closure.valves {
        pipe = mains.network.pipes.first_where(it => it.valve == valve)
        <li>
          <span class="badge">{valve}</span>
          <div>{pipe.map(it => mains.describe(it)) else "Since removed"}</div>
        </li>
      }
    </ul>
    if not job.plan.advice.is_blank() {
      <h2>"Advice for residents"</h2>
      <p class="advice">{job.plan.advice}</p>
    }
    <h2>"History"</h2>
    <ul class="list history">
      for i, step in job.history key i {
        <li>
          <div>
            <span>"{step.what} by {step.who}"</span><small>{sast.moment_text(step.at, now)}</small>
            if step.plan is some(plan) { <Version plan={plan} reason={step.reason} now={now}/> }
          </div>
        </li>
      }
    </ul>
    if job.cancelled_because is some(reason) { <p class="advice">"“{reason}”"</p> }
  </aside>
}

view Version(plan: Plan, reason: Text?, now: Moment) {
  <div class="version">
    <p><strong>{plan.title}</strong></p>
    <p>{sast.period_text(plan.closure.period, now)}</p>
    <p>"Closes {plan.closure.valves.join(", ")}"</p>
    if not plan.advice.is_blank() { <p class="advice">"Advice: {plan.advice}"</p> }
    if reason is some(why) { <p class="advice">"Reason: {why}"</p> }
  </div>
}
