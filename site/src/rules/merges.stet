// An apartment may be read as part of an unknown street, as in "14 Oak Stret 3", and a correction
// then drops it. This finds the lines where that may have made one door of several.
import unicode
import ./correction { Corrections }
import ./door { Door }
import ./line { Line }
import ./listing { Entry, Listing }
import ./plain_text { has_digit }

// `same_as` is the number of a line that was another door until it was corrected.
pub data Merge { line: Line, same_as: Size, dropped: Text }

// Returns a merge for each entry of such a door, whether its own street lost the word or another's.
pub fn in_listing(written: Listing, corrections: Corrections) -> List<Merge> {
  doubtful =
    corrections.filter((misspelled, chosen) => dropped_mark(misspelled, chosen) is not none)
  if doubtful.is_empty() { return [] }

  var by_door = Map<Door, List<Entry>>()
  for entry in written.entries {
    by_door.get_or_insert(correction.of_door(corrections, entry.door), []).push(entry)
  }

  var merges = List<Merge>()
  for door, entries in by_door {
    marks = entries.map(entry => dropped_mark(entry.door.building.street, door.building.street))
    first_mark = marks.filter_map(mark => mark).first() else continue
    for at, entry in entries {
      other = entries.first_where(it => it.door != entry.door) else break
      merges.push(Merge {
        line: entry.line,
        same_as: other.line.number,
        dropped: marks[at] else first_mark,
      })
    }
  }

  merges
}

// Returns a word that the chosen street lacks, if it has a digit or is a single letter.
fn dropped_mark(misspelled: Str, chosen: Str) -> Text? {
  (before, after) = (misspelled.words().list(), chosen.words().list())
  try before.first_where(
    word => is_mark(word) and before.count(it => it == word) > after.count(it => it == word)
  )
}

fn is_mark(word: Str) -> Bool {
  has_digit(word) or (word.char_list() is [only] and unicode.is_letter(only))
}

test dropped_mark {
  "Oak Stret 3", "Oak St"        => "3"
  "B Oak St", "Oak St"           => "B"
  "County Rd 9 9", "County Rd 9" => "9"
  "N 2nd Avv", "N 2nd Ave"       => none
  "Oak St -", "Oak St"           => none
}
