// The mail that tells a street's followers that its dry periods have changed.
import error
import json { Json }
import smtp
import server/jobs
import server/mail
import server/saved_state { Tx }
import ../share/forecast { Forecast }
import ../share/period { Period }
import ../share/sast
import ./board
import ./board { StreetReport }
import ./mail_settings { Mailer }
import ./state { State, database }

// The periods are looked up when the mail is sent, so one that's held up isn't out of date.
data Alert { user_id: Text, street: Int }
Alert is Json { is_saved = true }

data Alerts {}

Alerts is jobs.Queue {
  name = "alerts"
  Value = Alert
}

// This runs as part of every change, so no mutation can alter the board without telling anyone.
pub fn queue_for_change(before: State, after: State, edit tx: Tx) {
  if not could_change_board(before, after) { return }
  (old_board, new_board) = (board.forecast_from(before, tx.now), board.forecast_from(after, tx.now))
  for street in after.places.all().keys() {
    if after.street(street) is none { continue }

    // A place that wasn't a street had no periods on the board, however dry it was.
    told: List<Period> = if before.street(street) is none {
      []
    } else {
      still_to_come(old_board, street, tx.now)
    }

    if told == still_to_come(new_board, street, tx.now) { continue }

    for user_id in followers(after, street) {
      Alerts {}.add(edit tx, "residents", Alert { user_id, street })
    }
  }
}

fn could_change_board(before: State, after: State) -> Bool {
  not (after.notices.all_changes(before.notices, (_, _, _) => false)
    and after.pipes.all_changes(before.pipes, (_, _, _) => false)
    and after.places.all_new_values(before.places, place => place.details.kind, _ => false))
}

fn still_to_come(forecast: Forecast, street: Int, now: Moment) -> List<Period> {
  periods = forecast.dry_periods(street).filter(period => not period.is_over(now))
  periods.map(period => Period { start: max(period.start, now), end: period.end })
}

fn followers(db: State, street: Int) -> List<Text> {
  db.following.all_with_key(it => it.street, street).keys()
}

// Sends the alerts until the server stops. account_mail.stet logs what's wrong with the settings.
pub fn send_queued() {
  (mailer, site_url) = (mail_settings.mailer(), mail_settings.site_url()) catch _ { return }
  Alerts {}.run_calls(database, :one_peer, job => send(mailer, site_url, job.value))
}

fn send(mailer: Mailer, site_url: Href, alert: Alert) {
  member = database.members().get(alert.user_id) else return
  now = Clock.now()
  report = report_for(database.state(), alert, now) else return
  if member.disabled { return }
  address =
    smtp.Address.parse_international(member.name) else fail jobs.give_up(error.other("bad address"))
  link: Href = "{site_url}/streets/{alert.street}"
  message = smtp.Mail {
    sender: smtp.Mailbox { name: "Water Shutoff Notices", address: mailer.sender },
    to: [smtp.Mailbox { name: "", address }],
    subject: "Your street's water shutoffs have changed",
    text: "{letter(report, now)}\n\nFor the latest times, or to stop following it:\n{link}\n",
  }

  with mail.Transport = mailer.relay { jobs.require_sent(mail.try_send("", message)) }
}

// This is none if the street has been removed since, or they no longer follow it.
fn report_for(db: State, alert: Alert, now: Moment) -> StreetReport? {
  if followers(db, alert.street).has(alert.user_id) {
    board.report(db, now, alert.street)
  } else {
    none
  }
}

fn letter(report: StreetReport, now: Moment) -> Text {
  name = report.street.name
  if report.outages.is_empty() { return "No shutoffs are planned for {name} any more." }

  var text: Text = "{name} will be without water at these times:"
  for outage in report.outages {
    text.add("\n\n{sast.remaining_text(outage.period, now)}")
    for notice in outage.notices {
      text.add("\n- {notice.title}")
      if not notice.advice.is_blank() { text.add(": {notice.advice}") }
    }
  }

  text
}
