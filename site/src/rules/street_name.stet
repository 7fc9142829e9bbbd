// Gives each street one spelling, so that "north oak street" and "N. Oak St" are the same street.
import unicode
import ./plain_text { has_digit, is_letter, plain_words }

// As a street's name, each of these is another street than its short form is.
const kept_as_written: List<Text> = [
  "north", "south", "east", "west", "northeast", "northwest", "southeast", "southwest", "street",
  "str", "saint",
]

// Returns the usual spelling of the street that these plain words name. Its type and directions are
// short, and its own name is in full, as in "E North St".
pub fn spell(words: [Text]) -> Text {
  end = type_position(words) else words.size
  var spelled = List<Text>()
  for at, word in words {
    is_first = words[..at].all(earlier => is_direction(earlier))
    spelled.push(
      capitalized(
        if at >= end {
          short(word)
        } else if at + 1 == end and (end < words.size or is_first) {
          as_name(word, is_first)
        } else {
          within_name(word)
        }
      )
    )
  }

  spelled.join(" ")
}

// Shortens every word, and so doesn't tell North St from N St.
pub fn shortened(words: [Text]) -> Text { words.map(word => capitalized(short(word))).join(" ") }

// Returns each street that `shortened` gives this name to.
pub fn spellings_of(name: Str) -> List<Text> {
  words = plain_words(shortened(plain_words(name)))
  end = type_position(words) else words.size
  var found = Set.of([spell(words)])
  for long in kept_as_written {
    if end > 0 and words[end - 1] == short(long) {
      found.add(spell(words[..end - 1] + [long] + words[end..]))
    }
  }

  found.keys()
}

// A type follows the name, so the Ave of "Ave B" or "N Ave B" is none.
fn type_position(words: [Text]) -> Size? {
  at = try words.find_last_where(word => is_street_type(word))
  is_lettered = short(words[at]) == "ave"
    and words.get(at + 1) is some(next)
    and (has_digit(next) or (is_letter(next) and not is_direction(next)))
  if at == 0 or is_lettered { none } else { at }
}

// Spells the last word of a name. N may be a letter and St a saint, so those stay as they are.
fn as_name(word: Str, is_whole_name: Bool) -> Str {
  if is_direction(word) or (is_whole_name and short(word) == "st") { return word }
  in_full(short(word)) else short(word)
}

// "Dr King Blvd" and "County Rd 9" are usually written so, but "Cir View Dr" isn't.
fn within_name(word: Str) -> Str {
  if short(word) is "dr" | "rd" | "ave" | "mt" | "hwy" { return short(word) }
  in_full(short(word)) else short(word)
}

fn short(word: Str) -> Str { street_type(word) else abbreviation(word) else word }

pub fn is_street_type(word: Str) -> Bool { street_type(word) is not none }

pub fn is_direction(word: Str) -> Bool {
  short(word) is "n" | "s" | "e" | "w" | "ne" | "nw" | "se" | "sw"
}

// Spots NE, NW, SE or SW by itself, even as "N.W." or "Northwest".
pub fn is_quadrant(words: [Text]) -> Bool {
  word = words.join("")
  (abbreviation(word) else word) is "ne" | "nw" | "se" | "sw"
}

pub fn ends_in_quadrant(words: [Text]) -> Bool {
  [1, 2].any(size => size < words.size and is_quadrant(words[words.size - size..]))
}

// Spots a name that has run on into another address, as in "Oak St and 14 Elm St".
pub fn has_house_number(words: [Text]) -> Bool {
  words.size > 2 and words[..words.size - 2].any(word => word.to_int() is not none)
}

fn capitalized(word: Str) -> Text {
  if word is "ne" | "nw" | "se" | "sw" { return word.upper_ascii() }
  first = unicode.first_graphemes(word, 1)
  unicode.upper(first) + word[first.size..]
}

table street_type(word: Str) -> Str? {
  "street" or "st" or "str"    => "st"
  "avenue" or "ave" or "av"    => "ave"
  "road" or "rd"               => "rd"
  "lane" or "ln"               => "ln"
  "drive" or "dr"              => "dr"
  "court" or "ct"              => "ct"
  "place" or "pl"              => "pl"
  "boulevard" or "blvd"        => "blvd"
  "terrace" or "ter" or "terr" => "ter"
  "crescent" or "cres"         => "cres"
  "circle" or "cir"            => "cir"
  "square" or "sq"             => "sq"
  "parkway" or "pkwy"          => "pkwy"
  "trail" or "trl"             => "trl"
  "close" or "cl"              => "close"
  "way" or "wy"                => "way"
  else                         => none
}

table in_full(word: Str) -> Str? {
  "ave"  => "avenue"
  "rd"   => "road"
  "ln"   => "lane"
  "dr"   => "drive"
  "ct"   => "court"
  "pl"   => "place"
  "blvd" => "boulevard"
  "ter"  => "terrace"
  "cres" => "crescent"
  "cir"  => "circle"
  "sq"   => "square"
  "pkwy" => "parkway"
  "trl"  => "trail"
  "mt"   => "mount"
  "hwy"  => "highway"
  else   => none
}

table abbreviation(word: Str) -> Str? {
  "north"     => "n"
  "south"     => "s"
  "east"      => "e"
  "west"      => "w"
  "northeast" => "ne"
  "northwest" => "nw"
  "southeast" => "se"
  "southwest" => "sw"
  "saint"     => "st"
  "mount"     => "mt"
  "highway"   => "hwy"
  "first"     => "1st"
  "second"    => "2nd"
  "third"     => "3rd"
  "fourth"    => "4th"
  "fifth"     => "5th"
  "sixth"     => "6th"
  "seventh"   => "7th"
  "eighth"    => "8th"
  "ninth"     => "9th"
  "tenth"     => "10th"
  else        => none
}

expect spell(plain_words(" NORTH  oak Street")) == "N Oak St"
expect spell(plain_words("N.\u{a0}Oak St.")) == "N Oak St"
expect spell(plain_words("Saint Ann’s road northwest")) == "St Anns Rd NW"
expect spell(plain_words("Second Av")) == "2nd Ave"
expect spell(plain_words("e\u{301}cole way")) == "École Way"
