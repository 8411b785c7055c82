// The mail that tells a street's followers that its dry periods have changed.
part proofs/alerts

import error
import json { Json }
import smtp
import unicode
import server/jobs
import server/mail
import server/saved_state { Tx }
import ../share/place { full_name }
import ../share/sast
import ./alert_cause
import ./alert_cause { Cause }
import ./alterations
import ./board
import ./board { StreetReport }
import ./mail_settings { Mailer }
import ./state { State, database }

// The periods are looked up when the mail is sent, so one that's held up isn't out of date.
data Alert { user_id: Text, street: Int, cause: Cause? = none }
Alert is Json { is_saved = true }

data Alerts {}

Alerts is jobs.Queue {
  name = "alerts"
  Value = Alert
}

// ## Who is to be told
// These definitions never run.

// The street is on the board, which says something else than it did about some moment to come.
spec fn has_news(before: State, after: State, now: Moment, id: Int) -> Bool {
  after.places.row(id)?.details.kind == :street and alterations.is_altered(before, after, now, id)
}

spec fn Alert.is_due(self, before: State, after: State, now: Moment) -> Bool {
  after.follows(@user_id, @street)
    and has_news(before, after, now, @street)
    and @cause == alert_cause.between(before, after)
}

// ## Queueing

pub fn queue_for_change(before: State, after: State, edit tx: Tx) {
  claim before queue(_, alert) { alert.is_due(before, after, old tx.now) }
  claim every owed: Alert {
    if owed.is_due(before, after, old tx.now) { queue(alert: owed) called }
  }

  due = due_for_change(before, after, tx.now)
  for done, alert in due {
    invariant every owed: Alert {
      if due[..done].has(owed) { queue(alert: owed) called }
    }

    queue(edit tx, alert)
  }
}

inline fn queue(edit tx: Tx, alert: Alert) { Alerts {}.add(edit tx, "residents", alert) }

fn due_for_change(before: State, after: State, now: Moment) -> List<Alert> {
  claim every alert: Alert { result.has(alert) == alert.is_due(before, after, now) }
  claim every i in 0..result.size {
    every j in 0..i { result[j] != result[i] }
  }

  streets = alterations.ids_on_board(before, after, now)
  cause = alert_cause.between(before, after)
  var due = List<Alert>()
  for done, street in streets {
    invariant every alert: Alert {
      due.has(alert)
        == (streets[..done].has(alert.street)
          and after.follows(alert.user_id, alert.street)
          and alert.cause == cause)
    }

    invariant every i in 0..due.size {
      every j in 0..i { due[j] != due[i] }
    }

    due.append(followers(after, street).map(user_id => Alert { user_id, street, cause }))
  }

  due
}

fn followers(db: State, street: Int) -> List<Text> {
  claim every user_id: Text { result.has(user_id) == db.follows(user_id, street) }
  claim every i in 0..result.size {
    every j in 0..i { result[j] != result[i] }
  }

  db.following.all_with_key(it => it.street, street).keys()
}

// ## Sending

// Sends the alerts until the server stops. account_mail.stet logs what's wrong with the settings.
pub fn send_queued() {
  (mailer, site_url) = (mail_settings.mailer(), mail_settings.site_url()) catch _ { return }

  // allow(mass-assignment): Only the server writes an alert, so its reference is the job's own.
  Alerts {}.run_calls(database, :one_peer, job => send(mailer, site_url, job.value, job.added_at))
}

fn send(mailer: Mailer, site_url: Href, alert: Alert, queued_at: Moment) {
  member = database.members().get(alert.user_id) else return
  db = database.state()
  cause = alert.cause?.with_reference(db, queued_at)
  Letter { subject, text } =
    letter_for(db, alert.user_id, alert.street, cause, Clock.now()) else return
  if member.disabled { return }
  address =
    smtp.Address.parse_international(member.name) else fail jobs.give_up(error.other("bad address"))
  link: Href = "{site_url}/streets/{alert.street}"
  message = smtp.Mail {
    sender: smtp.Mailbox { name: "Water Shutoff Notices", address: mailer.sender },
    to: [smtp.Mailbox { name: "", address }],
    subject,
    text: "{text}\n\nFor the latest times, or to stop following it:\n{link}\n",
  }

  with mail.Transport = mailer.relay {
    verdict = mail.try_send("", message)

    // A sending limit or a full mailbox can be worded as a refusal for good, at which
    // `require_sent` would give up. A plain failure is tried again for three days.
    if verdict is :give_up(refusal, _) { fail refusal }
    jobs.require_sent(verdict)
  }
}

pub data Letter { subject: Text, text: Text }

// This is none if the street has been removed since, or they no longer follow it.
pub fn letter_for(db: State, user_id: Str, street: Int, cause: Cause?, now: Moment) -> Letter? {
  claim (result is not none)
    == (db.follows(user_id, street) and db.places.row(street)?.details.kind == :street)

  if not followers(db, street).has(user_id) { return none }
  letter(try board.report(db, now, street), cause, now)
}

fn letter(report: StreetReport, cause: Cause?, now: Moment) -> Letter {
  name = full_name(report.street.name, report.street.suburb)
  var text = periods_text(name, report, now)
  if cause is some(it) { text.add("\n\n{it.sentence()}") }
  Letter { subject: "Water shutoffs have changed for {on_one_line(name)}", text }
}

// A pasted name may have a tab or a line break, and a mail with one in its subject can't be sent.
fn on_one_line(name: Str) -> Text {
  unicode
    .split_where(name, char => "{char}".has_controls())
    .filter(part => not part.is_empty())
    .join(" ")
}

fn periods_text(name: Str, report: StreetReport, now: Moment) -> Text {
  if report.outages.is_empty() { return "No shutoffs are planned for {name} any more." }

  var text: Text = "{name} will be without water at these times:"
  for outage in report.outages {
    text.add("\n\n{sast.remaining_text(outage.period, now)}")
    for notice in outage.notices {
      text.add("\n- {notice.title} ({notice.reference.text()})")
      if not notice.advice.is_blank() { text.add(": {notice.advice}") }
    }
  }

  text
}
