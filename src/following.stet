// The streets that a resident follows.
import calls
import server/backend { User }
import server/private_rows { Private }
import ./access
import ./state { Following, State }

// This is enough for a home, a workplace and relatives, and limits the mail that one account
// causes.
const most_streets = 10

// A visitor follows none.
export query mine(user: User?, db: State) -> List<Int> by anyone {
  claim succeeds and every id: Int {
    result.has(id)
      == (user is some(known)
        and db.follows(known.id, id)
        and db.places.row(id)?.details.kind == :street)
  }

  access.followed_places(db, user else return []).filter(id => db.street(id) is not none)
}

export mutation set(user: User, edit db: State, street: Int, is_followed: Bool) {
  claim if succeeds { db.follows(user.id, street) == is_followed }
  claim is_followed or succeeds  // They can always stop the mail.
  claim if succeeds {
    every other: Int {
      if other != street and db.places.row(other) is not none {
        db.follows(user.id, other) == (old db).follows(user.id, other)
      }
    }
  }

  var streets = access.followed_places(db, user).filter(id => id != street)
  if is_followed {
    if db.street(street) is none { fail calls.not_found("We don't have that street.") }
    if streets.count(id => db.street(id) is not none) >= most_streets {
      fail calls.invalid("You can follow up to {most_streets} streets.")
    }

    streets.push(street)
  }

  db.following.put(user.id, Private(user.id, Following { streets }))
}
