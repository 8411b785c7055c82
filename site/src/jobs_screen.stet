// Every job, with those that need attention first.
import fields
import icons { Icon }
import worker
import extra/data_table { DataTable, FilterOption }
import ../../share/impact
import ../../share/mains { Mains }
import ../../share/period { Period }
import ../../share/sast
import ../../share/status { Status }
import ../../src/account
import ../../src/board
import ../../src/jobs { ShownJob }
import ../../src/network
import ./layout { Layout }
import ./other_jobs { Effects, OtherJobs }

// What a job cuts off is only worked out while it's current, and `streets` is none after that.
data JobRow {
  id: Text,
  title: Text,
  reference: Text?,
  status: Status,
  has_amendment: Bool,
  period: Period,
  valves: Text,
  streets: Int? = none,
  warning: Text = "",
}

JobRow is fields.Fields

view JobsScreen() at "/jobs" in Layout {
  live all = await Server.jobs.list()
  live mains = await Server.network.mains()
  live now = await Server.board.minute()
  live me = await Server.account.me()
  var summaries = Map<Text, Summary>()
  live rows = @all.map(job => row_for(job, @summaries.get(job.id)))

  // Weighing every job against all the others takes seconds in a large, busy town.
  task summarise {
    restart on @all, @mains

    (listed, town) = (copy @all, copy @mains)
    @summaries = Map()
    @summaries = await worker.run(() => summaries_of(listed, town)) else summaries_of(listed, town)
  }

  <title>"Jobs"</title>
  <header>
    <hgroup>
      <h1>"Jobs"</h1><p>"Residents hear of a job only once a supervisor has published it."</p>
    </hgroup>
    if @me is some(me) and me.allowed.has(:plan) {
      <a class="button primary" href="/new-job"><Icon name={icons.plus}/>"New job"</a>
    }
  </header>
  <dl class="stats">
    <div>
      <dt>"Drafts to review"</dt>
      <dd>"{@all.count(job => job.status is :draft or job.amendment is not none)}"</dd>
    </div>
    <div><dt>"Under way"</dt><dd>"{@all.count(job => job.status is :under_way)}"</dd></div>
    <div>
      <dt>"Published, still to start"</dt><dd>"{@all.count(job => job.status is :published)}"</dd>
    </div>
  </dl>
  <JobTable rows={@rows} now={@now}/>
}

view JobTable(rows: List<JobRow>, now: Moment) {
  live statuses = Status.all.map(status => FilterOption { value: status.name, label: status.label })
  live columns = [
    data_table.column("title", "Job", cell_class: "wrap", also_shows: ["reference"]),
    data_table.column("status", "Status", options: @statuses),
    data_table.column("period.start", "When"),
    data_table.column("valves", "Valves", cell_class: "wrap"),
    data_table.column("streets", "Dry streets"),
    data_table.column("warning", "Watch for"),
  ]
  live table = data_table.table(rows, row => row.id, @columns, default_sort: "status,period.start")

  <DataTable table={@table} label="Jobs" empty="No jobs have been drafted yet.">
    view cell(row, field) {
      match field {
        "title" => {
          <a class="row-link" href="/jobs/{row.id}">{row.title}</a>
          if row.reference is some(reference) { " " <span class="reference">{reference}</span> }
        }
        "status" => {
          <div class="row" style.gap="0.25rem">
            <span class="badge {row.status.tone}">{row.status.label}</span>
            if row.has_amendment { <span class="badge warning">"Amendment waiting"</span> }
          </div>
        }
        "period.start" => "{sast.period_text(row.period, now)}"
        "warning" => <span class="overlap-text">{row.warning}</span>
        else => "{@table.cell_text(row, field)}"
      }
    }
  </DataTable>
}

fn row_for(job: ShownJob, summary: Summary?) -> JobRow {
  JobRow {
    id: job.id,
    title: job.plan.title,
    reference: job.reference?.text(),
    status: job.status,
    has_amendment: job.amendment is not none,
    period: job.plan.closure.period,
    valves: job.plan.closure.valves.join(", "),
    streets: summary?.streets,
    warning: summary?.warning else if job.status.is_current() { "Checking…" } else { "" },
  }
}

data Summary { streets: Int, warning: Text }

// By id, for the jobs that are current.
fn summaries_of(all: [ShownJob], mains: Mains) -> Map<Text, Summary> {
  current = all.filter(job => job.status.is_current())
  Map.of(
    current,
    job => (job.id, summary_of(OtherJobs(all, job.id).effects(mains, job.plan.closure))),
  )
}

fn summary_of(effects: Effects) -> Summary {
  warning = if not effects.clashes.is_empty() {
    "Overlap with a draft"
  } else if effects.impacts.any(found => not found.overlaps.is_empty()) {
    "Overlap with a published job"
  } else {
    ""
  }

  Summary { streets: impact.count_streets(effects.impacts), warning }
}
