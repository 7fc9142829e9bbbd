// Knows the words that name one door of a building. They're given as plain words, in lowercase.
import unicode
import ./plain_text { has_digit, is_letter, is_ordinal, starts_with_digit }

const joints = ascii_set(" -:#")

const ordinals: List<Text> = [
  "first", "second", "third", "fourth", "fifth", "sixth", "seventh", "eighth", "ninth", "tenth",
  "eleventh", "twelfth", "thirteenth", "fourteenth", "fifteenth", "sixteenth", "seventeenth",
  "eighteenth", "nineteenth",
]

const tens: List<Text> = ["twent", "thirt", "fort", "fift", "sixt", "sevent", "eight", "ninet"]

// A word such as "apt" with the number or letter that it introduces, however the two are joined.
// Its size is how many words it was written in.
pub data Label { word: Text, name: Text, size: Size }

// Returns the label that these words begin with, as in "Apt3", "Apt No. 3" or "second floor".
pub fn first_label(words: [Text]) -> Label? {
  if ordinal_floor(words) is some(label) { return label }

  // In "FL Apt 3", the number is the apartment's and FL is the state.
  if words is ["fl", next, ..] and next != "#" and is_unit_word(split_word(next).0) {
    label = try first_label(words[1..])
    return Label { ..label, size: label.size + 1 }
  }

  (written, joined) = split_word(try words.first())
  word = if written == "fl" { "floor" } else { written }
  if not (is_apartment_word(word) or word == "floor" or is_numbered_position(word)) { return none }
  for at in 0..words.size {
    rest = if at == 0 { joined } else { words[at] }

    // In "Rear Bldg Apt 3", the number is the apartment's.
    if is_position(word) and rest != "#" and is_unit_word(split_word(rest).0) { return none }
    is_underground = word == "floor" and at > 0 and (rest.to_int() else 0) < 0
    name = if is_underground { rest } else { bare_name(rest) }
    if name.is_empty() { continue }
    if not can_name(word, name, is_last: at + 1 == words.size) { return none }
    return Label { word, name, size: at + 1 }
  }

  none
}

// Reads "2nd fl", "second floor" or "second-floor".
fn ordinal_floor(words: [Text]) -> Label? {
  (ordinal, size): (Str, Size) = match words {
    [first, "floor" | "fl", ..] => (first, 2)
    [first, ..] => (try (first.strip_suffix("floor") else first.strip_suffix("fl")), 1)
    [] => return none
  }

  Label { word: "floor", name: "{try ordinal_number(ordinal.trim_suffix("-"))}", size }
}

fn ordinal_number(word: Str) -> Int? {
  if starts_with_digit(word) and is_ordinal(word) { return word[..word.size - 2].to_int() }
  if ordinals.find(word) is some(at) { return at + 1 }
  for at, stem in tens {
    if word == "{stem}ieth" { return 10 * (at + 2) }
    if word.strip_prefix("{stem}y-") is some(ones) {
      return 10 * (at + 2) + (try ordinals.find(ones)) + 1
    }
  }

  none
}

// Splits "apt12b" or "apt-3" after its letters, and "aptb" before its last.
fn split_word(word: Str) -> (Str, Str) {
  if word == "#" { return (word, "") }
  (letters, rest) = unicode.split_prefix_where(word, c => c is 'a'..='z')
  if letters.is_empty() or letters.ends_with("s") or letters == "unity" { return (letters, rest) }
  stem = letters[..letters.size - 1]
  if is_unit_word(stem) and stem != "ste" { (stem, word[stem.size..]) } else { (letters, rest) }
}

// Removes what may come between a word and its name: a joint, or the "No" of "Apt No 3".
fn bare_name(word: Str) -> Str {
  (letters, rest) = split_word(word.trim_start_chars(joints))
  (if is_apartment_word(letters) { rest } else { word }).trim_start_chars(joints)
}

// Tells "Space 4" from "Space Coast", "No 6" from "no junk mail", and "Fl 2" from "FL 33101".
fn can_name(word: Str, name: Str, is_last: Bool) -> Bool {
  if starts_with_digit(name) and is_ordinal(name) { return false }
  match word {
    "no" => starts_with_digit(name)
    "floor" => is_letter(name) or (has_digit(name) and name.size <= 3)
    else => has_digit(name) or is_letter(name) or is_position(name) or (is_last and name.size == 2)
  }
}

// Writes each label as two words, with "apt" for any that means an apartment.
pub fn respelled(words: [Text]) -> List<Text> {
  var plain = List<Text>(), at: Size = 0
  while at < words.size {
    if first_label(words[at..]) is some(label) {
      plain.push(if is_plural(label.word) or is_position(label.word) { label.word } else { "apt" })
      plain.push(label.name)
      at += label.size
    } else {
      plain.push(if is_everyday_word(words[at]) { "apt" } else { words[at] })
      at += 1
    }
  }

  plain
}

// The largest part of a door's name comes first.
pub table rank(word: Str) -> Int {
  "Bldg"  => 0
  "Lot"   => 1
  "Floor" => 2
  "Room"  => 4
  else    => 3
}

pub fn is_unit_part(words: [Text]) -> Bool { names_unit(words) or has_only_unit(words) }

// Spots "Apt 3", "Apt3" and "Space 4", and also "garden flat" and "ground floor".
pub fn names_unit(words: [Text]) -> Bool {
  last = words.last() else return false
  if is_unit_word(words[0]) or last is "flat" | "apartment" | "floor" { return true }
  label = first_label(words) else return false

  // RM1 is half a postcode too.
  may_be_postcode = label.word == "rm" and label.size == 1
  is_unit_word(label.word) or (has_only_unit(words) and not may_be_postcode)
}

// Spots a door's name that may have other words after it, as in "Space 3 and 4".
pub fn starts_like_unit(words: [Text]) -> Bool {
  first_label(words) is some(label) and not is_numbered_position(label.word)
}

// Spots "Basement Apt" and "Upper Rear Unit".
pub fn is_placed_unit(words: [Text]) -> Bool {
  words.any(word => is_unit_word(word))
    and words.all(word => is_position(word) or is_unit_word(word))
}

// Spots any one word and then a number of up to three digits, however the two are joined.
pub fn is_word_and_number(words: [Text]) -> Bool {
  text = words.join(" ")
  (before, number) = unicode.split_suffix_where(text, c => c.is_digit())
  word = before.trim_end_chars(joints).trim_suffix(" no")
  1 <= number.size <= 3
    and word.char_list().any(unicode.is_letter)
    and not (word.has(' ') or has_digit(word))
}

// Splits "front and rear" or "also 4" into its items. Words with nothing to join them have none.
pub fn joined_items(words: [Text]) -> List<List<Text>> {
  items = split_at_joins(words)
  if items.size == 1 { [] } else { items.filter(item => not item.is_empty()) }
}

// Returns the words before the first "and" or its like, and then those after each.
pub fn split_at_joins(words: [Text]) -> List<List<Text>> {
  // A plus sign at the start is that of a phone number.
  text = words.map(word => if word.starts_with("+") { word } else { word.replace("+", " + ") })
  var items: List<List<Text>> = [[]]
  for word in text.join(" ").replace("&", " & ").words() {
    if word is "and" | "also" | "plus" | "&" | "+" {
      items.push([])
    } else {
      items[items.size - 1].push(word)
    }
  }

  items
}

// Spots names that can't all be one door's, as in "3&4", "Front Rear" or "Lot 2 Lot 3".
pub fn are_several_doors(names: [Text]) -> Bool {
  kinds = names.filter_map(word => match try position(word) {
    "Rear" => "Front"
    "Lower" => "Upper"
    other => other
  })

  Set.of(kinds).size < kinds.size or not joined_items(names).is_empty()
}

// Spots Florida, alone or before its postcode.
pub fn is_state(words: [Text]) -> Bool {
  match words {
    ["fl"] => true
    ["fl", postcode] => postcode.cut('-').0.size == 5 and starts_with_digit(postcode)
    else => false
  }
}

// Spots a whole British postcode such as "RM1 1AA", with or without its space.
pub fn begins_with_postcode(words: [Text]) -> Bool {
  match words {
    [first, ..] if is_postcode(first) => true
    // "Rm1 2nd Fl" is a room.
    [first, second, ..] if second.size == 3 =>
      is_postcode(first + second) and ordinal_floor(words[1..]) is none
    else => false
  }
}

fn is_postcode(word: Str) -> Bool {
  var shape = ""
  for byte in word.bytes {
    shape.push(if byte.is_digit() { '9' } else if byte is 'a'..='z' { 'a' } else { '?' })
  }

  shape.strip_suffix("9aa") is some("a9" | "a99" | "a9a" | "aa9" | "aa99" | "aa9a")
}

fn has_only_unit(words: [Text]) -> Bool {
  if begins_with_postcode(words) { return false }
  var at: Size = 0
  while at < words.size {
    label = first_label(words[at..])
    if label is none and not (is_position(words[at]) or is_unit_name(words[at])) { return false }
    at += label?.size else 1
  }

  true
}

fn is_apartment_word(word: Str) -> Bool {
  is_unit_word(word) or is_everyday_word(word) or word == "no"
}

pub fn is_unit_word(word: Str) -> Bool {
  is_plural(word)
    or word is "#" | "apt" | "apartment" | "unit" | "flat" | "suite" | "ste" | "spc" | "trlr"
}

// These mean an apartment, but turn up in towns and notes too.
pub fn is_everyday_word(word: Str) -> Bool { word is "space" | "trailer" }

pub fn is_numbered_position(word: Str) -> Bool { position(word) is some("Room" | "Bldg" | "Lot") }

pub fn is_plural(word: Str) -> Bool { word is "apts" | "apartments" | "units" | "flats" }

fn is_unit_name(word: Str) -> Bool { is_letter(word) or (has_digit(word) and word.size <= 4) }

// Tells "garden" from a name such as "3B" or "AA".
pub fn is_plain_word(word: Str) -> Bool { word.size > 2 and not has_digit(word) }

pub fn is_position(word: Str) -> Bool { position(word) is not none }

pub table position(word: Str) -> Str? {
  "front"                 => "Front"
  "rear"                  => "Rear"
  "upper" or "upstairs"   => "Upper"
  "lower" or "downstairs" => "Lower"
  "basement" or "bsmt"    => "Basement"
  "floor"                 => "Floor"
  "room" or "rm"          => "Room"
  "building" or "bldg"    => "Bldg"
  "lot"                   => "Lot"
  "penthouse" or "ph"     => "Penthouse"
  else                    => none
}
