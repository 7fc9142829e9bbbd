// Knows the words that name one door of a building. They're given as plain words, in lowercase.

pub fn is_unit_part(words: [Text]) -> Bool {
  names_unit(words) or words.all(word => is_position(word) or is_unit_name(word))
}

// Spots "Apt 3", and also "garden flat" and "ground floor".
pub fn names_unit(words: [Text]) -> Bool {
  last = words.last() else return false
  is_unit_word(words[0]) or last is "flat" | "apartment" | "floor"
}

pub fn is_unit_word(word: Str) -> Bool {
  is_plural(word) or word is "#" | "apt" | "apartment" | "unit" | "flat" | "suite" | "ste"
}

pub fn is_plural(word: Str) -> Bool { word is "apts" | "apartments" | "units" | "flats" }

fn is_unit_name(word: Str) -> Bool { is_letter(word) or (has_digit(word) and word.size <= 4) }

pub fn is_position(word: Str) -> Bool { position(word) is not none }

pub table position(word: Str) -> Str? {
  "front"                 => "Front"
  "rear"                  => "Rear"
  "upper" or "upstairs"   => "Upper"
  "lower" or "downstairs" => "Lower"
  "basement" or "bsmt"    => "Basement"
  "floor"                 => "Floor"
  "room" or "rm"          => "Room"
  "building" or "bldg"    => "Bldg"
  "lot"                   => "Lot"
  "penthouse" or "ph"     => "Penthouse"
  else                    => none
}

pub fn is_ordinal(word: Str) -> Bool {
  ["st", "nd", "rd", "th"].any(ending => word.ends_with(ending))
}

pub fn is_letter(word: Str) -> Bool { word.size == 1 and word[0] is 'a'..='z' }

pub fn starts_with_digit(word: Str) -> Bool { word.size > 0 and word[0].is_digit() }

pub fn has_digit(word: Str) -> Bool { word.bytes.any(byte => byte.is_digit()) }
