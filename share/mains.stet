// The network as staff see it, with the name and the spot of each place.
import ./place { Place }
import ./supply { Network, Pipe }

pub type ValveTag = Text where is_valve_tag(it), "Enter a tag of up to 8 letters, digits or dashes."

pub fn is_valve_tag(typed: Str) -> Bool {
  tag = typed.trim()
  1 <= tag.size <= 8 and tag.bytes.all(byte => byte is 'a'..='z' | 'A'..='Z' | '0'..='9' | '-')
}

pub data Mains { places: List<Place>, network: Network }

pub fn Mains.pipes_at(self, id: Int) -> List<Pipe> {
  @network.pipes.filter(pipe => pipe.from == id or pipe.to == id)
}

pub fn Mains.name_of(self, id: Int) -> Text {
  @places.first_where(place => place.id == id)?.details.full_name()
    else panic("a pipe's ends exist")
}

pub fn Mains.describe(self, pipe: Pipe) -> Text { "{@name_of(pipe.from)} to {@name_of(pipe.to)}" }

// In alphabetical order.
pub fn Mains.streets(self) -> List<Place> {
  claim every place: Place {
    result.has(place) == (@places.has(place) and place.details.kind is :street)
  }

  @places
    .filter(place => place.details.kind is :street)
    .sorted_by(place => place.details.full_name().lower_ascii())
}

pub fn Mains.dry_places(self, closed: [Text]) -> Set<Int> {
  supplied = @network.supplied(closed)
  Set.of(@places.map(place => place.id).filter(id => not supplied.has(id)))
}

// A tag to suggest for a new valve.
pub fn Mains.unused_tag(self) -> Text {
  numbers = @network.pipes.filter_map(pipe => (try pipe.valve.strip_prefix("V")).parse_digits(10))
  "V{(numbers.max() else 0) + 1}"
}
