// The public outage board, where a resident finds their street.
import icons { Icon }
import router
import text_search
import widgets/combobox
import ../../share/place { full_name }
import ../../share/sast
import ../../src/board { CalledOff, Street }
import ../../src/following
import ./layout { Layout }
import ./search
import ./street_screen { Verdict }
import ./timeline { Timeline }

view BoardScreen() at "/" in Layout {
  live listed = await Server.board.streets()
  live called_off = await Server.board.called_off()
  live now = await Server.board.minute()
  live followed = await Server.following.mine()
  live streets = @listed.sorted_by(street => text_search.fold(street.name))
  live affected =
    @streets.filter(street => not street.dry.is_empty()).sorted_by(street => street.dry[0].start)

  <div class="hero">
    <h1>"Will my water be off?"</h1>
    <p>{headline(@affected, @now)}</p>
    <StreetSearch streets={@streets}/>
  </div>
  if not @followed.is_empty() {
    <FollowedStreets streets={@streets.filter(street => @followed.has(street.id))} now={@now}/>
  }
  <section>
    <hgroup><h2>"Planned shutoffs"</h2><p>"All times are South African."</p></hgroup>
    if @affected.is_empty() {
      <div class="empty"><Icon name={icons.droplet}/><p>"No shutoffs are planned."</p></div>
    } else {
      <Timeline streets={@affected} now={@now}/>
    }
  </section>
  if not @called_off.is_empty() { <CalledOffList jobs={@called_off} now={@now}/> }
}

fn headline(affected: [Street], now: Moment) -> Text {
  match affected.count(street => street.dry.any(period => period.contains(now))) {
    0 => "No street is shut off right now."
    1 => "1 street is shut off right now."
    count => "{count} streets are shut off right now."
  }
}

view StreetSearch(streets: [Street]) {
  var typed = ""
  live matches =
    search.best_matches(streets, @typed, street => full_name(street.name, street.suburb))

  <combobox.Combobox
    aria-label="Find your street"
    placeholder="Type your street or suburb"
    mode={:auto_highlight}
    no_options="We don't have a street by that name."
    text={@typed}
    options={@matches}
    on.input={@typed = value}
    on.pick={router.push("/streets/{value.id}")}
  >
    view row(street) {
      <span>"{street.name} "<span class="muted">{street.suburb}</span></span>
    }
  </combobox.Combobox>
}

view FollowedStreets(streets: [Street], now: Moment) {
  <section>
    <h2>"Your streets"</h2>
    <div class="followed">
      for street in streets {
        <div>
          <h3><a href="/streets/{street.id}">{full_name(street.name, street.suburb)}</a></h3>
          <Verdict street={street} now={now}/>
        </div>
      }
    </div>
  </section>
}

view CalledOffList(jobs: [CalledOff], now: Moment) {
  <section>
    <h2>"Called off"</h2>
    <ul class="list called-off">
      for i, job in jobs key i {
        <li>
          <div>
            <span>"{job.title} ({job.reference.text()})"</span>
            <small>"Was {sast.period_text(job.period, now)}. {job.reason}"</small>
          </div>
        </li>
      }
    </ul>
  </section>
}
