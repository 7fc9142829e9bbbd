// Splits the name of one door into its parts, such as its floor and its apartment.
import unicode
import ./door { DoorPart }
import ./plain_text { is_letter, starts_with_digit }
import ./unit_words {
  is_numbered_position, is_plain_word, is_position, is_unit_word, position, rank,
}

// Takes words as `unit_words.respelled` gives them. The parts come in one order, so that
// "Apt 3 Fl 2" is "Fl 2 Apt 3".
pub fn read(words: [Text]) -> List<DoorPart> {
  var parts = List<DoorPart>(), at: Size = 0
  while at < words.size {
    (part, size) = first_part(words[at..])
    if not is_unit_word(words[at]) { parts.push(part) }
    at += size
  }

  parts.sorted_by(part => rank(if part.name == "" { "" } else { part.word }))
}

// Returns the part that these words begin with, and how many of them it takes.
fn first_part(words: [Text]) -> (DoorPart, Size) {
  word = spell(words[0])
  if begins_with_level(words) { return (DoorPart { word: "{word} Floor" }, 2) }
  if begins_with_named_part(words) { return (DoorPart { word, name: spell(words[1]) }, 2) }
  (if is_position(words[0]) { DoorPart { word } } else { DoorPart { name: word } }, 1)
}

// Spots "Floor 2", "Lot A" and "Bldg Rear", but not the first two words of "Bldg Apt 3".
fn begins_with_named_part(words: [Text]) -> Bool {
  [word, name, ..] = words else return false
  if is_unit_word(name) or is_numbered_position(name) or name == "floor" { return false }
  is_numbered_position(word) or (word == "floor" and not is_position(name))
}

// Spots "garden floor" and "ground floor 2", but not "cottage floor 2".
fn begins_with_level(words: [Text]) -> Bool {
  [level, "floor", ..] = words else return false
  is_level = is_plain_word(level) and not is_position(level) and not is_unit_word(level)
  level is "ground" | "top" or (is_level and not begins_with_named_part(words[1..]))
}

// Gives "03-b" and "3B" the same spelling. The hyphen of "1-2" stays, since that isn't
// apartment 12.
fn spell(word: Str) -> Text {
  if position(word) is some(name) { return name }
  (before, after) = word.cut('-')
  joined = if is_letter(before) or is_letter(after else "") {
    word.replace("-", "")
  } else {
    Text(word)
  }

  (_, unpadded) = unicode.split_prefix_where(joined, c => c == '0')
  unicode.upper(if starts_with_digit(unpadded) { unpadded } else { joined })
}
