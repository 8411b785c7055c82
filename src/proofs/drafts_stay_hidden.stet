// The proof that residents never see the effect of a draft, or of an amendment that hasn't been
// published. Nothing calls these functions.
import server/backend { Now, User }
import server/private_rows { Private }
import server/store
import ../account
import ../alert_cause { Cause }
import ../alerts
import ../board
import ../following
import ../job { Amendment, Job }
import ../state { FinishPreview, State }

pub data Unpublished {
  drafts: store.Table<Text, Private<Job>>,
  amendments: store.Table<Text, Private<Amendment>>,
  finish_previews: store.Table<(Text, Text), FinishPreview>,
}

pub fn Unpublished.put_in(self, edit db: State) {
  db.drafts = copy @drafts
  db.amendments = copy @amendments
  db.finish_previews = copy @finish_previews
}

// Swapping all of those for any others makes no difference to anything that the board says.
pub fn drafts_change_nothing(
  edit db: State,
  other: Unpublished,
  user: User?,
  now: Now,
  id: Int,
) -> ProofOnly<Bool> fails nothing {
  claim result

  streets = outcome(() => board.streets(user, db, now))
  street = outcome(() => board.street(user, db, now, id))
  called_off = outcome(() => board.called_off(user, db, now))

  other.put_in(edit db)
  streets_after = outcome(() => board.streets(user, db, now))
  street_after = outcome(() => board.street(user, db, now, id))
  called_off_after = outcome(() => board.called_off(user, db, now))

  proof_only(
    identical(streets, streets_after)
      and identical(street, street_after)
      and identical(called_off, called_off_after)
  )
}

// Nor to what a resident is told about their own account and streets.
pub fn drafts_change_no_account(
  edit db: State,
  other: Unpublished,
  visitor: User?,
  user: User,
) -> ProofOnly<Bool> fails nothing {
  claim result

  mine = outcome(() => following.mine(visitor, db))
  me = outcome(() => account.me(visitor, db))
  name = outcome(() => account.my_name(user, db))

  other.put_in(edit db)
  mine_after = outcome(() => following.mine(visitor, db))
  me_after = outcome(() => account.me(visitor, db))
  name_after = outcome(() => account.my_name(user, db))

  proof_only(
    identical(mine, mine_after) and identical(me, me_after) and identical(name, name_after)
  )
}

// Nor to whether they may follow a street, or to what's saved when they do.
pub fn drafts_change_no_following(
  edit db: State,
  other: Unpublished,
  user: User,
  street: Int,
  is_followed: Bool,
) -> ProofOnly<Bool> fails nothing {
  claim result

  var other_db = copy db

  // allow(lost-edit): This copy is only made to compare with.
  other.put_in(edit other_db)
  reply = outcome(() => following.set(user, edit db, street, is_followed))
  other_reply = outcome(() => following.set(user, edit other_db, street, is_followed))

  proof_only(
    identical(reply, other_reply)
      and every id: Text { identical(db.following.row(id), other_db.following.row(id)) }
  )
}

// Nor to what a mail says. proofs/alerts.stet shows the same of who is mailed.
pub fn drafts_change_no_letter(
  edit db: State,
  other: Unpublished,
  user_id: Str,
  street: Int,
  cause: Cause?,
  now: Moment,
) -> Bool fails nothing {
  claim result

  letter = alerts.letter_for(db, user_id, street, cause, now)
  other.put_in(edit db)
  letter == alerts.letter_for(db, user_id, street, cause, now)
}

// A refusal could give a draft away too, so those are compared as well.
type Outcome<T, E> = replied(T) | refused(E)

fn outcome<T, E>(call: fn() -> T fails E) -> Outcome<T, E> {
  :replied(call() catch refusal { return :refused(refusal) })
}
