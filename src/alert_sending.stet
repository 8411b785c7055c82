// Takes alerts from the queue, and hands their letters to the mail relay.
part of alerts

import error
import smtp
import server/mail
import ./alert_letter { Letter }
import ./board
import ./mail_settings { Mailer }
import ./state { database }

// Sends the alerts until the server stops. account_mail.stet logs what's wrong with the settings.
pub fn send_queued() {
  (mailer, site_url) = (mail_settings.mailer(), mail_settings.site_url()) catch _ { return }

  // allow(mass-assignment): Only the server writes an alert, so its reference is the job's own.
  Alerts {}.run_calls(database, :one_peer, job => send(mailer, site_url, job.value, job.added_at))
}

fn send(mailer: Mailer, site_url: Href, alert: Alert, queued_at: Moment) {
  member = database.members().get(alert.user_id) else return
  db = database.state()
  cause = alert.cause?.with_reference(db, queued_at)
  letter = letter_for(db, alert.user_id, alert.street, cause, Clock.now()) else return
  if member.disabled { return }
  address =
    smtp.Address.parse_international(member.name) else fail jobs.give_up(error.other("bad address"))
  link: Href = "{site_url}/streets/{alert.street}"
  message = smtp.Mail {
    sender: smtp.Mailbox { name: "Water Shutoff Notices", address: mailer.sender },
    to: [smtp.Mailbox { name: "", address }],
    subject: letter.subject,
    text: letter.text_with(link),
  }

  with mail.Transport = mailer.relay {
    verdict = mail.try_send("", message)

    // A sending limit or a full mailbox can be worded as a refusal for good, at which
    // `require_sent` would give up. A plain failure is tried again for three days.
    if verdict is :give_up(refusal, _) { fail refusal }
    jobs.require_sent(verdict)
  }
}

// This is none if the street has been removed since, or they no longer follow it.
pub fn letter_for(db: State, user_id: Str, street: Int, cause: Cause?, now: Moment) -> Letter? {
  claim (result is not none)
    == (db.follows(user_id, street) and db.places.row(street)?.details.kind == :street)

  if not followers(db, street).has(user_id) { return none }
  Letter(try board.report(db, now, street), cause, now)
}
