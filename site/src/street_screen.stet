// One street's dry periods, and the reasons for them.
import icons { Icon }
import widgets/dialog
import ../../share/place { full_name }
import ../../share/sast
import ../../src/account
import ../../src/following
import ../../src/board { Changed, Outage, Street }
import ./follow_later { follow_on_next_page }
import ./layout { Layout }
import ./sign_in { SignInForm }

view StreetScreen(id: Int) at "/streets/{id}" in Layout {
  live report = await Server.board.street(id)
  live now = await Server.board.minute()
  live me = await Server.account.me()
  live followed = await Server.following.mine()
  live street = @report.street

  <title>{full_name(@street.name, @street.suburb)}</title>
  <div class="stack report">
    <a href="/">"← All streets"</a>
    <hgroup><h1>{@street.name}</h1><p>{@street.suburb}</p></hgroup>
    <Verdict street={@street} now={@now}/>
    for outage in @report.outages key outage.period.start {
      <OutageCard outage={outage} now={@now}/>
    }
    <Follow id={id} is_followed={@followed.has(id)} is_signed_in={@me is not none}/>
    <p class="muted">"This shows planned work only, in South African time."</p>
  </div>
}

// The one thing that a resident most wants to know.
pub view Verdict(street: Street, now: Moment) {
  match street.dry.first() {
    none => <p class="verdict"><Icon name={icons.droplet}/>"No shutoffs are planned."</p>
    some(next) if next.contains(now) => {
      <p class="verdict off">
        <Icon name={icons.droplet_off}/>"The water is off until {sast.moment_text(next.end, now)}."
      </p>
    }
    some(next) => {
      <p class="verdict soon">
        <Icon name={icons.clock}/>"The water goes off on {sast.moment_text(next.start, now)}."
      </p>
    }
  }
}

view OutageCard(outage: Outage, now: Moment) {
  live period = outage.period

  <article class="card stack">
    <div class="row">
      <h2>{sast.remaining_text(@period, now)}</h2>
      <span class="badge end">
        if @period.contains(now) {
          "{sast.length_text(@period.end - now)} to go"
        } else {
          {sast.length_text(@period.length())}
        }
      </span>
    </div>
    <ul class="list">
      for i, notice in outage.notices key i {
        <li>
          <Icon name={icons.wrench}/>
          <div>
            <span>"{notice.title} ({notice.reference.text()})"</span>
            <small class="advice">{notice.advice}</small>
            if notice.changed is some(changed) { <ChangeNote changed={changed} now={now}/> }
          </div>
        </li>
      }
    </ul>
  </article>
}

view ChangeNote(changed: Changed, now: Moment) {
  <div class="changed">
    <p class="advice"><strong>"This job was changed: "</strong>{changed.reason}</p>
    if changed.previous is some(period) {
      <p>"It was planned for {sast.period_text(period, now)}."</p>
    }
  </div>
}

view Follow(id: Int, is_followed: Bool, is_signed_in: Bool) {
  var is_signing_in = false

  <div class="row">
    if is_followed {
      <button on.click={await Server.following.set(id, false)}>
        <Icon name={icons.bell_off}/>"Stop following"
      </button>
    } else {
      <button
        class="primary"
        on.click={
          if is_signed_in { await Server.following.set(id, true) } else { @is_signing_in = true }
        }
      >
        <Icon name={icons.bell}/>"Follow this street"
      </button>
    }
    <span class="muted">
      if is_followed {
        "We'll email you if these times change."
      } else {
        "Get an email whenever its times change."
      }
    </span>
  </div>
  if @is_signing_in {
    <dialog.Dialog class="sign-in-dialog" aria-label="Sign in" on.close={@is_signing_in = false}>
      <SignInForm on.signed_in={follow_on_next_page(id)}/>
    </dialog.Dialog>
  }
}
