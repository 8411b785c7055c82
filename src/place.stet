// A place is somewhere that pipes meet. A form shows the message that follows each `where`.

pub type PlaceName = Text
  where not it.is_blank() and it.char_count() <= 60, "Enter a name of up to 60 characters."

pub type Suburb = Text where it.char_count() <= 60, "Keep the suburb to 60 characters."

// Nobody lives at a junction, so it's never listed as dry.
pub table Kind | label: Str {
  street       | "Street"
  reservoir    | "Reservoir"
  junction     | "Junction"
}

pub data Place { name: PlaceName, suburb: Suburb, kind: Kind }
