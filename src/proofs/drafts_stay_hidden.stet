// The proof that residents never see the effect of a draft. Nothing calls these functions.
import server/backend { Now, User }
import server/private_rows { Private }
import server/store
import ../board
import ../job { Job }
import ../state { State }

// Swapping all of the drafts for any others makes no difference to anything that the board says.
pub fn drafts_change_nothing(
  edit db: State,
  take other_drafts: store.Table<Text, Private<Job>>,
  user: User?,
  now: Now,
  id: Int,
) -> ProofOnly<Bool> fails nothing {
  claim result

  streets = outcome(() => board.streets(user, db, now))
  street = outcome(() => board.street(user, db, now, id))
  called_off = outcome(() => board.called_off(user, db, now))

  db.drafts = other_drafts
  streets_after = outcome(() => board.streets(user, db, now))
  street_after = outcome(() => board.street(user, db, now, id))
  called_off_after = outcome(() => board.called_off(user, db, now))

  proof_only(
    identical(streets, streets_after)
      and identical(street, street_after)
      and identical(called_off, called_off_after)
  )
}

// A refusal could give a draft away too, so those are compared as well.
type Outcome<T, E> = replied(T) | refused(E)

fn outcome<T, E>(call: fn() -> T fails E) -> Outcome<T, E> {
  :replied(call() catch refusal { return :refused(refusal) })
}
