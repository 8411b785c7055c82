// Works out who is to be told that their street's dry periods have changed, and queues an alert for
// each. alert_letter.stet has its words, and alert_sending.stet sends it.
part alert_sending
part proofs/alerts

import json { Json }
import server/jobs
import server/saved_state { Tx }
import ./alert_cause
import ./alert_cause { Cause }
import ./alterations
import ./state { State }

// The periods are looked up when the mail is sent, so one that's held up isn't out of date.
data Alert { user_id: Text, street: Int, cause: Cause? = none }
Alert is Json { is_saved = true }

data Alerts {}

Alerts is jobs.Queue {
  name = "alerts"
  Value = Alert
}

// ## Who is to be told
// These definitions never run.

// The street is on the board, which says something else than it did about some moment to come.
spec fn has_news(before: State, after: State, now: Moment, id: Int) -> Bool {
  after.places.row(id)?.details.kind == :street and alterations.is_altered(before, after, now, id)
}

spec fn Alert.is_due(self, before: State, after: State, now: Moment) -> Bool {
  after.follows(@user_id, @street)
    and has_news(before, after, now, @street)
    and @cause == alert_cause.between(before, after)
}

// ## Queueing

pub fn queue_for_change(before: State, after: State, edit tx: Tx) {
  claim before queue(_, alert) { alert.is_due(before, after, old tx.now) }
  claim every owed: Alert {
    if owed.is_due(before, after, old tx.now) { queue(alert: owed) called }
  }

  due = due_for_change(before, after, tx.now)
  for done, alert in due {
    invariant every owed: Alert {
      if due[..done].has(owed) { queue(alert: owed) called }
    }

    queue(edit tx, alert)
  }
}

inline fn queue(edit tx: Tx, alert: Alert) { Alerts {}.add(edit tx, "residents", alert) }

fn due_for_change(before: State, after: State, now: Moment) -> List<Alert> {
  claim every alert: Alert { result.has(alert) == alert.is_due(before, after, now) }
  claim every i in 0..result.size {
    every j in 0..i { result[j] != result[i] }
  }

  streets = alterations.ids_on_board(before, after, now)
  cause = alert_cause.between(before, after)
  var due = List<Alert>()
  for done, street in streets {
    invariant every alert: Alert {
      due.has(alert)
        == (streets[..done].has(alert.street)
          and after.follows(alert.user_id, alert.street)
          and alert.cause == cause)
    }

    invariant every i in 0..due.size {
      every j in 0..i { due[j] != due[i] }
    }

    due.append(followers(after, street).map(user_id => Alert { user_id, street, cause }))
  }

  due
}

fn followers(db: State, street: Int) -> List<Text> {
  claim every user_id: Text { result.has(user_id) == db.follows(user_id, street) }
  claim every i in 0..result.size {
    every j in 0..i { result[j] != result[i] }
  }

  db.following.all_with_key(it => it.street, street).keys()
}
