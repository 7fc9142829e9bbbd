// The page ignores the words that it takes for a town or a note. This finds the lines where those
// words may really name a door, so that no door is lost in silence.
import ./address
import ./door { Door }
import ./line { Line, first_of_each_line }
import ./listing { Entry, Listing }
import ./plain_text { is_letter }
import ./unit_words { first_label, is_position }

// `same_as` is the number of an earlier line that was read as the same door.
pub data Doubt { line: Line, door: Door, ignored: Text, same_as: Size? = none }

// Returns a doubt for each line that ignores a door's name, or is told from an earlier line only
// by a number that's ignored.
pub fn in_listing(listing: Listing) -> List<Doubt> {
  var doubts = List<Doubt>(), first_seen = Map<Door, (Size, List<Text>)>()
  for entry in first_of_each_line(listing.entries, it => it.line.number) {
    Entry { line, door } = entry
    parts = address.ignored_parts(line.text)
    if of_ignored_name(line, door, parts) is some(doubt) {
      doubts.push(doubt)
      continue
    }

    marks = parts.flat_map(words => marks_in(words))
    if marks.is_empty() { continue }
    (earlier, earlier_marks) = first_seen.get_or_insert(door, (line.number, marks))
    if marks != earlier_marks {
      ignored = parts.filter(words => not marks_in(words).is_empty()).map(words => words.join(" "))
      doubts.push(Doubt { line, door, ignored: ignored.join(", "), same_as: earlier })
    }
  }

  doubts
}

// Returns a doubt if this line ignores a door's name.
pub fn in_line(line: Line, door: Door) -> Doubt? {
  of_ignored_name(line, door, address.ignored_parts(line.text))
}

fn of_ignored_name(line: Line, door: Door, ignored: [List<Text>]) -> Doubt? {
  name = try ignored.first_where(words => mentions_door(words))
  Doubt { line, door, ignored: name.join(" ") }
}

// Spots "Sunny Acres Spc 4" and "Spaces 1-40", but not the postcode "RM1 1AA".
fn mentions_door(words: [Text]) -> Bool {
  for at in 0..words.size {
    if first_label(words[at..]) is some(label) and label.word is not "rm" | "no" { return true }
  }

  address.is_range(words[words.size - 1..])
}

// Returns the words that could tell one door from the next. A ZIP code or a phone number is too
// long.
fn marks_in(words: [Text]) -> List<Text> {
  marks =
    words.filter(word => is_position(word) or 1 <= word.bytes.count(byte => byte.is_digit()) <= 4)
  if words is [_, .., last] and is_letter(last) { marks + [last] } else { marks }
}
