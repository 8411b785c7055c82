// The public outage board, which anyone may read.
import server/backend { Now, User }
import ./state { State }

pub data Street { key id: Int, name: Text, suburb: Text }

// Every street, in alphabetical order.
export query streets(_user: User?, db: State) -> List<Street> by anyone {
  db.places.all()
    .to_list()
    .filter(((_, place)) => place.details.kind is :street)
    .map(((id, place)) => Street { id, name: place.details.name, suburb: place.details.suburb })
    .sorted_by(street => (street.name[..], street.suburb[..]))
}

// Pages go by this, since a device's own clock may be wrong.
export query minute(_user: User?, now: Now) -> Moment by anyone { now.round_down(1m) }
