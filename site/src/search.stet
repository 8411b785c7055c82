// What a field offers for the text that has been typed in it.
import text_search

const most_offered = 50

// Finds the items whose label has each of the typed words. A label is a name, which may be followed
// by a comma or a colon and more. Enter may pick the first, and the list is cut short, so the
// closest come first.
pub fn best_matches<T: Copy + Owned>(items: [T], typed: Str, label_of: fn(T) -> Text) -> List<T> {
  wanted = words_of(typed)
  found = items
    .filter(item => has_each(text_search.fold(label_of(item)), wanted))
    .map(item => (closeness(label_of(item), typed), copy item))
    .sorted_by(((how_close, _)) => Int(how_close))
  found[..min(found.size, most_offered)].map(((_, item)) => copy item)
}

// From the closest to the furthest.
type Closeness = whole_label | whole_name | all_words | start | starts_of_words | anywhere

fn closeness(label: Str, typed: Str) -> Closeness {
  (words, wanted) = (words_of(label), words_of(typed))
  (name, _) = label.replace(":", ",").cut(',')
  if text_search.equals_no_case(label, typed.trim()) { return :whole_label }
  if words_of(name) == wanted { return :whole_name }
  if words == wanted { return :all_words }
  if words.join(" ").starts_with(wanted.join(" ")) { return :start }
  if wanted.all(part => words.any(word => word.starts_with(part))) { return :starts_of_words }
  :anywhere
}

fn has_each(text: Str, parts: [Text]) -> Bool { parts.all(part => text.contains(part)) }

fn words_of(text: Str) -> List<Text> {
  text_search.fold(text).replace(",", " ").replace(":", " ").words().map(word => Text(word))
}
