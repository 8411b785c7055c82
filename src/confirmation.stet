// How someone confirms the list of streets that they were shown. A planner does that for a change
// to the network, and a supervisor for an amendment or an early finish.
import codec
import format { Flat }
import json { Json }
import sha256
import ../share/alteration { Alteration }
import ../share/period { Period }

// This stands for one change, and its list from the moment `at` onwards. The list itself can be too
// large to send back.
pub data Confirmation { at: Moment, digest: Text }

// `subject` is a record of all that's being decided, apart from the list.
pub fn Confirmation.new<T: Json + Copy>(
  subject: T,
  streets: [Alteration],
  at: Moment,
) -> Confirmation {
  Confirmation { at, digest: digest_of(subject, streets, at) }
}

// To check a confirmation, its list is worked out again from this moment. That's when they looked,
// so passing time can't make it differ. But if the clock has gone back, the list has to cover the
// time that they weren't shown too.
pub fn Confirmation.check_from(self, now: Moment) -> Moment { min(@at, now) }

data Digested<T> { subject: Flat<T>, streets: List<Reading> }
Digested<T: Json> is Json

pub fn digest_of<T: Json + Copy>(subject: T, streets: [Alteration], at: Moment) -> Text {
  digested = Digested { subject: Flat(subject), streets: as_read(streets, at) }
  codec.hex(sha256.sha256(json.encode(digested)))
}

// ## As it's read
// A list that's made at another time has other starts for the periods that are under way. Each of
// those reads "Now, until …", so it's this form of a list that someone confirms.

data Reading {
  name: Text,
  suburb: Text,
  before: List<ReadPeriod>,
  after: List<ReadPeriod>,
  leaves_board: Bool,
}

// There's no start if it has begun.
data ReadPeriod { start: Moment?, end: Moment }

fn as_read(streets: [Alteration], at: Moment) -> List<Reading> {
  streets.map(street => {
    Alteration { name, suburb, before, after, leaves_board } = street
    Reading {
      name,
      suburb,
      before: before.map(period => period_as_read(period, at)),
      after: after.map(period => period_as_read(period, at)),
      leaves_board,
    }
  })
}

fn period_as_read(period: Period, at: Moment) -> ReadPeriod {
  // Only the past is left out.
  claim every moment: Moment {
    if moment >= at {
      period.contains(moment) == ((result.start else at) <= moment < result.end)
    }
  }

  ReadPeriod { start: if period.start > at { period.start } else { none }, end: period.end }
}
