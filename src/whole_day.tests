// Plays a random day in the village, and after each step compares all that the server tells people
// with a plain model.
import random
import server/scenarios { TestClient, anonymous, checkpoint, kill, start, wait }
import ../share/alteration { Alteration }
import ../share/forecast { Closure }
import ../share/impact { listed_blame }
import ../share/mains { Mains }
import ../share/period { Period }
import ../share/place { Kind }
import ../share/plain_model
import ../share/plan { PlanForm, Title }
import ../share/supply { Pipe }
import ./board
import ./following
import ./helpers/accounts { joined }
import ./helpers/days { tuesday_job, wait_until_tuesday }
import ./helpers/job_calls {
  amend, confirm_revision, preview_draft, preview_revision, publish_draft,
}
import ./helpers/network_calls { remove_pipe_tagged, send_change, warning_of }
import ./helpers/utility { Utility }
import ./helpers/village { aloe, church, daisy }
import ./jobs
import ./main { play }
import ./network { Change }
import ./revising { Revision }

const last_hour = 8

data PlainJob {
  id: Text,
  closure: Closure,
  is_published: Bool = false,
  is_cancelled: Bool = false,
  amendment: Closure? = none,
  reference: Text = "",
}

data Day {
  utility: Utility,
  rita: TestClient,
  rng: random.Rng,
  town: Mains,
  midnight: Moment,
  hour: Int = 0,
  jobs: List<PlainJob> = [],
  followed: List<Int> = [],
}

test "the board, the previews and the mail agree with a plain model all day" (seed: u32)
    with scenarios {
  set_time_limit(5m)
  play(() => {
    (utility, rita) = (Utility(), joined("rita"))
    wait_until_tuesday(0)
    town = utility.pam.send(Server.network.mains())
    var day = Day {
      utility,
      rita,
      rng: random.new(seed),
      town,
      midnight: Clock.now().round_down(1h),
    }

    for street in [aloe, church, daisy] { day.follow(street, true) }

    for _ in 0..45 {
      (since, told) = (checkpoint(), day.town.places.map(place => day.dry_hours(place.id)))
      day.take_step()
      wait(20s)
      day.check_board()
      day.check_references()

      news = day.followed.filter(
        id => day.is_street(id)
          and told[id - 1].filter(hour => hour >= day.hour) != day.dry_hours(id)
      )
      mails = since.outgoing_calls("MAIL rita@example.com")
      expect mails.size == news.size
      for id in news {
        expect mails.any(
          mail => mail.contains("/streets/{id}")
            and mail.contains("No shutoffs") == day.dry_hours(id).is_empty()
        )
      }
    }
  })
}

// ## The model

fn Day.half_past(self, hour: Int) -> Moment { @midnight + 1h * hour + 30m }

fn Day.is_street(self, id: Int) -> Bool { @town.places[id - 1].details.kind is :street }

fn Day.is_over(self, job: PlainJob) -> Bool { job.closure.period.end < @half_past(@hour) }

fn Day.is_current(self, job: PlainJob) -> Bool { not job.is_cancelled and not @is_over(job) }

fn Day.in_force(self) -> List<Closure> {
  @jobs.filter(job => job.is_published and not job.is_cancelled).map(job => job.closure)
}

fn Day.hours_left(self) -> List<Int> { List.filled_by(last_hour + 1 - @hour, i => @hour + i) }

fn Day.dry_hours(self, id: Int) -> List<Int> {
  @hours_left().filter(
    hour => @is_street(id) and plain_model.is_dry(@town.network, @in_force(), id, @half_past(hour))
  )
}

fn Day.hours_in(self, periods: [Period]) -> List<Int> {
  @hours_left().filter(hour => periods.any(it => it.start <= @half_past(hour) < it.end))
}

fn Day.check_board(self) {
  streets = anonymous().send(Server.board.streets())
  expect streets.map(it => it.id) == @town.places.map(it => it.id).filter(id => @is_street(id))
  for street in streets {
    expect @hours_in(street.dry) == @dry_hours(street.id)
    expect street.dry.all(period => period.end > Clock.now())
  }

  called_off = @jobs.filter(job => job.is_published and job.is_cancelled and not @is_over(job))
  expect anonymous()
      .send(Server.board.called_off())
      .map(it => (it.reference.text(), it.period.start, it.period.end))
      .sorted()
    == called_off.map(it => (it.reference, it.closure.period.start, it.closure.period.end)).sorted()
}

fn Day.check_references(self) {
  for_staff = @utility.sam.send(Server.jobs.list())
  expect for_staff.map(it => (it.id, it.reference?.text() else "")).sorted()
    == @jobs.map(it => (it.id, it.reference)).sorted()

  // The jobs that have the references on a street's page keep it dry for just the hours listed.
  for id in @followed.filter(id => @is_street(id)) {
    outages = anonymous().send(Server.board.street(id)).outages
    named = outages.flat_map(outage => outage.notices.map(it => it.reference.text()))
    found = @jobs.filter(job => named.has(job.reference))
    expect found.all(job => @is_current(job))
    closures = found.map(job => job.closure)
    expect @hours_left()
        .filter(hour => plain_model.is_dry(@town.network, closures, id, @half_past(hour)))
      == @dry_hours(id)
  }
}

// ## The steps

fn Day.take_step(edit self) {
  place = 2 + @rng.below(4)  // The dam is left alone.
  match @rng.below(18) {
    0..=3 => {
      @draft()
      @publish_newest()
    }
    4 => @draft()
    5 => @cancel()
    6 => @add_pipe(place)
    7 => @remove_pipe()
    8 => @change_kind(place)
    9 => if @is_street(place) {
      @follow(place, not @followed.has(place))
    } else {
      @change_kind(place)
    }
    10 => if @hour < last_hour - 1 {
      @hour += 1
      wait_until_tuesday(@hour)
    }
    11..=13 => @draft_amendment()
    14 | 15 => @revise(:amend)
    16 => @revise(:finish)
    else => {
      kill()
      start([])
    }
  }
}

fn Day.some_valve(edit self) -> Text {
  at = @rng.below(@town.network.pipes.size)
  @town.network.pipes[at].valve
}

// It may have begun already.
fn Day.some_work(edit self, title: Title) -> (PlanForm, Closure) {
  var valves: List<Text> = [@some_valve()]
  if @rng.below(3) == 0 { valves.push(@some_valve()) }
  to = @hour + 1 + @rng.below(last_hour - @hour)
  from = @rng.below(to)
  period = Period { start: @midnight + 1h * from, end: @midnight + 1h * to }
  (tuesday_job(title, valves, from, to), Closure { valves, period })
}

fn Day.draft(edit self) {
  (typed, closure) = @some_work("Repair")
  @jobs.push(PlainJob { id: @utility.drafted(typed), closure })
}

fn Day.publish_newest(edit self) {
  job = @jobs.pop() else panic("there's a draft")
  seen = preview_draft(@utility.sam, job.id)
  for place in @town.places {
    for hour in 0..=last_hour {
      moment = @half_past(hour)
      blame = plain_model.blame(@town.network, job.closure, @in_force(), place.id, moment)
      expect listed_blame(seen.impacts, place.details.name, moment)
        == if @is_street(place.id) { blame } else { none }
    }
  }

  publish_draft(@utility.sam, job.id, seen)
  reference: Text = "J{1001 + @jobs.count(it => it.is_published)}"
  @jobs.push(PlainJob { ..job, is_published: true, reference })
}

fn Day.cancel(edit self) {
  if @jobs.is_empty() { return }
  at = @rng.below(@jobs.size)
  if @jobs[at].is_cancelled or @is_over(@jobs[at]) { return }
  @utility.call_off(@jobs[at].id, is_published: @jobs[at].is_published)
  @jobs[at].is_cancelled = true
}

fn Day.draft_amendment(edit self) {
  if @jobs.is_empty() { return }
  at = @rng.below(@jobs.size)

  // A new title makes sure that something changes.
  (typed, closure) = @some_work(Title.of("Repair {@rng.below(1 << 40)}") else panic("it's short"))
  if @jobs[at].is_published and @is_current(@jobs[at]) {
    amend(@utility.pam, @jobs[at].id, typed)
    @jobs[at].amendment = closure
  } else {
    expect amend(@utility.pam, @jobs[at].id, typed) fails e and e.kind is :invalid
  }
}

// Tries each job in turn, until the model says that one can be amended or finished.
fn Day.revise(edit self, revision: Revision) {
  for at in 0..@jobs.size {
    job = copy @jobs[at]
    if @revised_closure(job, revision) is some(closure) {
      told = @town.places.map(place => @dry_hours(place.id))
      @jobs[at] = PlainJob { ..job, closure, amendment: none }
      seen = preview_revision(@utility.sam, job.id, revision)
      @check_list(seen.shown.streets, told)
      wait(5s)
      return confirm_revision(@utility.sam, job.id, seen)
    }

    expect preview_revision(@utility.sam, job.id, revision) fails e and e.kind is :invalid
  }
}

fn Day.revised_closure(self, job: PlainJob, revision: Revision) -> Closure? {
  if not job.is_published or not @is_current(job) { return none }
  (now, start) = (Clock.now(), job.closure.period.start)
  match revision {
    :amend if job.amendment is some(closure) and now < closure.period.end => closure
    :finish if start < now => Closure { ..job.closure, period: Period { start, end: now } }
    else => none
  }
}

fn Day.add_pipe(edit self, to: Int) {
  pipe = Pipe { valve: @town.unused_tag(), from: 1 + @rng.below(to - 1), to }
  var changed = copy @town
  changed.network.pipes.push(pipe)
  @change_network(:add_pipe(pipe.from, to, pipe.valve), changed)
}

fn Day.remove_pipe(edit self) {
  valve = @some_valve()
  var changed = copy @town
  changed.network.pipes.retain(pipe => pipe.valve != valve)
  is_needed = @jobs.any(
    job => @is_current(job) and (job.closure.valves + (job.amendment?.valves else [])).has(valve)
  )
  if is_needed or strands_a_place(changed) {
    expect remove_pipe_tagged(@utility.pam, valve) fails e and e.kind is :invalid and e.code is none
  } else {
    pipe = @town.network.pipes.first_where(it => it.valve == valve) else panic("it's in the town")
    @change_network(:remove_pipe(pipe), changed)
  }
}

fn Day.change_kind(edit self, id: Int) {
  kind: Kind = if not @is_street(id) {
    :street
  } else if @rng.below(2) == 0 {
    :junction
  } else {
    :reservoir
  }

  var changed = copy @town
  changed.places[id - 1].details.kind = kind
  changed.network.reservoirs =
    changed.places.filter(it => it.details.kind is :reservoir).map(it => it.id)
  change = Change.edit_place(id, changed.places[id - 1].details)
  if strands_a_place(changed) {
    expect send_change(@utility.pam, change, none) fails e and e.kind is :invalid and e.code is none
  } else {
    @change_network(change, changed)
  }
}

// The warning has to list just what the model says is altered, and only then is the change held.
fn Day.change_network(edit self, change: Change, take changed: Mains) {
  told = @town.places.map(place => @dry_hours(place.id))
  @town = changed
  seen = warning_of(@utility.pam, change)
  @check_list(seen.streets, told)
  if seen.streets.is_empty() {
    send_change(@utility.pam, change, none)
  } else {
    expect send_change(@utility.pam, change, none) fails e and e.code == "unconfirmed"
    wait(5s)
    send_change(@utility.pam, change, seen)
  }
}

// `told` has each place's dry hours before the change.
fn Day.check_list(self, streets: [Alteration], told: [List<Int>]) {
  altered = @town.places.filter(place => told[place.id - 1] != @dry_hours(place.id))
  expect streets.map(it => (it.name, @hours_in(it.before), @hours_in(it.after), it.leaves_board))
    == altered.map(
      it => (Text(it.details.name), told[it.id - 1], @dry_hours(it.id), not @is_street(it.id))
    )
}

fn strands_a_place(town: Mains) -> Bool {
  town.places.any(place => plain_model.is_dry(town.network, [], place.id, Moment.epoch()))
}

fn Day.follow(edit self, street: Int, is_followed: Bool) {
  @rita.send(Server.following.set(street, is_followed))
  @followed = @followed.filter(id => id != street)
  if is_followed { @followed.push(street) }
}
