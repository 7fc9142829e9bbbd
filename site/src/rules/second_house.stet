// Finds a second address on a line of the do-not-leaflet list, which would else get its leaflet.
// The streets that are listed tell "14 Broadway" from "2 dogs".
import ./address { Part }
import ./directory { Directory }
import ./plain_text { has_digit, is_ordinal }
import ./street_name { is_street_type }
import ./unit_words { first_label }

// A line that's read cleanly has one only on a listed street, so "(2 dogs in drive)" is a note.
pub fn is_on(line: Str, directory: Directory, is_read_cleanly: Bool = false) -> Bool {
  (before, after) = address.around_house(line, street => directory.has_street(street))
  if before.any(part => address.is_bare_number(part.words)) { return true }
  if not is_read_cleanly and has_joined_number(after) { return true }
  (before + after)
    .flat_map(part => after_each_number(part))
    .any(
      words => not directory.streets_beginning(words).is_empty()
        or (not is_read_cleanly and looks_like_street(words))
    )
}

// Spots the "and 14" of "12 Oak St and 14", but not the "and 4" of "12 Oak St Apt 3 and 4".
fn has_joined_number(parts: [Part]) -> Bool {
  for part in parts {
    items = unit_words.split_at_joins(part.words)

    // "(call between 2 and 4)" is a note, though "(also 14)" isn't.
    if part.is_aside and items[0].size > 1 { continue }
    for at, item in items {
      if at > 0 and address.is_bare_number(item) { return true }
      for from in 0..item.size {
        if first_label(item[from..]) is not none { return false }
      }
    }
  }

  false
}

// Returns the words that follow each number which may be a house's. In a note, that has to come
// first, so that "(next to 14 Oak St)" names none.
fn after_each_number(part: Part) -> List<List<Text>> {
  var found = List<List<Text>>()
  for item in unit_words.split_at_joins(part.words.filter(word => word != "1/2")) {
    for at in 1..item.size {
      is_remark = part.is_aside and address.house_position(item) != at - 1
      if ends_in_house_number(item[..at]) and not is_remark { found.push(item[at..]) }
    }
  }

  found
}

// "No 14", "#14" and "Flat 3/14" may be houses, but "Flat 3" isn't.
fn ends_in_house_number(words: [Text]) -> Bool {
  last = words[words.size - 1]
  label = first_label(words[max(words.size - 2, 0)..])
  is_door = label is some(it) and it.size == 2 and it.word is not "no" | "#"
  has_digit(last) and not is_ordinal(last) and (last.has('/') or not is_door)
}

// Spots "Elm Ave" and "N Elm Ave", but not "dogs in the drive".
fn looks_like_street(words: [Text]) -> Bool {
  words[1..min(words.size, 3)].any(word => is_street_type(word))
}
