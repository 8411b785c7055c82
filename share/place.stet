// A place is somewhere that pipes meet. A form shows the message that follows each `where`.

pub type PlaceName = Text
  where not it.is_blank() and it.char_count() <= 60, "Enter a name of up to 60 characters."

pub type Suburb = Text where it.char_count() <= 60, "Keep the suburb to 60 characters."

// Nobody lives at a junction, so it's never listed as dry.
pub table Kind | label: Str {
  street       | "Street"
  reservoir    | "Reservoir"
  junction     | "Junction"
}

pub data PlaceDetails { name: PlaceName, suburb: Suburb = "", kind: Kind = :street }

// Two suburbs can each have a Church Street, so this is the name that tells places apart.
pub fn full_name(name: Str, suburb: Str) -> Text {
  if suburb.is_empty() { name } else { "{name}, {suburb}" }
}

pub fn PlaceDetails.full_name(self) -> Text {
  claim @is_street_named(result) == (@kind is :street)

  full_name(@name, @suburb)
}

pub spec fn PlaceDetails.is_street_named(self, full_name: Text) -> Bool {
  opaque

  @kind is :street
    and if @suburb.is_empty() { full_name == @name } else { full_name == "{@name}, {@suburb}" }
}

pub type GridLine = Int where -1_000 <= it <= 1_000, "That's off the edge of the diagram."

// Where a place is drawn on the diagram's grid.
pub data Spot { column: GridLine, row: GridLine }

// The free spot that's nearest to this one. A tie goes to the right and then down, which is the way
// that a diagram is read.
pub fn Spot.nearest_free(self, taken: Set<Spot>) -> Spot? {
  for distance in 0..=1_000 {
    for across in reverse -distance..=distance {
      down = distance - across.abs()
      for rows in [down, -down] {
        if @moved(across, rows) is some(spot) and not taken.has(spot) { return spot }
      }
    }
  }

  none
}

// This is none if it would be off the grid.
pub fn Spot.moved(self, columns: Int, rows: Int) -> Spot? {
  Spot { column: try GridLine.of(@column + columns), row: try GridLine.of(@row + rows) }
}

pub data Place { key id: Int, details: PlaceDetails, spot: Spot }
