// The network as staff see it, with the name and the spot of each place.
import ./place { Place }
import ./supply { Network, Pipe }

pub type ValveTag = Text where is_valve_tag(it), "Enter a tag of up to 8 letters, digits or dashes."

pub fn is_valve_tag(typed: Str) -> Bool {
  tag = typed.trim()
  1 <= tag.size <= 8 and tag.bytes.all(byte => byte is 'a'..='z' | 'A'..='Z' | '0'..='9' | '-')
}

pub data Mains { places: List<Place>, network: Network }

pub fn Mains.pipes_at(self, id: Int) -> List<Pipe> {
  @network.pipes.filter(pipe => pipe.from == id or pipe.to == id)
}
