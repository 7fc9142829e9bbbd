// Reads one line of an address list, and separates its house number, street and apartment.
// A line that could mean two things is refused, since a guess could send someone to the wrong door.
import unicode
import ./door { Building, Door, DoorPart, HouseNumber }
import ./door_parts
import ./phone
import ./plain_text { has_digit, is_letter, is_ordinal, plain_words, starts_with_digit }
import ./street_name { is_street_type }
import ./unit_words {
  first_label, is_placed_unit, is_plural, is_position, is_state, is_unit_part, is_unit_word,
  names_unit, respelled, starts_like_unit,
}

// A longer run of apartments on one line is taken for a slip of the keys.
const max_units_in_range = 500

pub table Unreadable | reason: Str {
  no_address         | "Needs a house number and then a street"
  unclear_number     | "The house number could mean more than one thing"
  unclear_unit       | "The apartment is missing or unclear"
  // A line such as "12 Oak St, Berth 4" is mended in the same way. But that may be only a district,
  // so as an exclusion it needs no warning.
  unknown_unit_word  | "The apartment is missing or unclear"
  several_addresses  | "Put each address on a line of its own"
}

pub fn Unreadable.is_about_unit(self) -> Bool { self is :unclear_unit | :unknown_unit_word }

// The words between two commas. An aside is set off by a bracket or a dash, as a note often is.
pub data Part { words: List<Text>, is_aside: Bool }

// Returns the line's door, or several for a range such as "Apts 1-12".
pub fn read(line: Str) -> List<Door> {
  parts = comma_parts(line)
  at = street_position(parts) else fail Unreadable.no_address
  has_several = parts[..at].any(part => is_bare_number(part.words))
    or parts[at + 1..].any(part => is_another_address(part.words))
  if has_several { fail Unreadable.several_addresses }

  (building, leading, trailing) = read_street_part(parts[at].words)
  others = OtherParts.around(parts, at)
  naming = unit_in(others.before) + leading + trailing + unit_in(others.after)
  passed_over = others.ignored.map(part => part.words) + [words_of(cut_note(line).1)]
  for words in passed_over { refuse_further_doors(words, building, naming) }
  if trailing.is_empty() and parts.get(at + 1) is some(next) and next.has_unknown_word() {
    fail Unreadable.unknown_unit_word
  }

  read_units(naming).map(unit => Door { building, parts: unit })
}

// Refuses words that would pass for a note but add to the line, as "and 14 Oak St" and "& 4" do.
fn refuse_further_doors(words: [Text], building: Building, naming: [Text]) {
  if naming.any(word => is_plural(word)) and is_range(words) { fail Unreadable.unclear_unit }

  // "B&B" names no doors, though "Apt A, & B" does.
  items = unit_words.joined_items(words)
  if naming.is_empty() and items.all(item => item is [word] and is_letter(word)) { return }
  if not items.all(item => could_be_doors(item) or is_house_near(building, item)) { return }

  has_house =
    items.any(item => is_house_near(building, item) or (naming.is_empty() and is_bare_number(item)))
  if has_house { fail Unreadable.several_addresses }
  if not items.is_empty() { fail Unreadable.unclear_unit }
}

fn could_be_doors(words: [Text]) -> Bool {
  is_unit_part(words) or is_placed_unit(words) or is_range(words)
}

// Tells "14 Elm Ave", or another number of the building's own street, from "2 dogs".
fn is_house_near(building: Building, words: [Text]) -> Bool {
  at = house_position(words) else return false
  street = words[at + 1..]
  street.any(word => is_street_type(word))
    or street_name.spell(street[..street_length(street)]) == building.street
}

// Returns the words of each part that `read` ignores, apart from those in brackets or after a dash.
pub fn ignored_parts(line: Str) -> List<List<Text>> {
  parts = comma_parts(line)
  at = street_position(parts) else return []
  OtherParts.around(parts, at).ignored.filter(part => not part.is_aside).map(part => part.words)
}

// Returns the building on a line, even if its apartment can't be read.
pub fn building_of(line: Str) -> Building? {
  parts = comma_parts(line)
  at = try street_position(parts)
  (building, _, _) = read_street_part(parts[at].words) catch _ { return none }
  building
}

// Returns the parts of a line before its house number, and those after it. They leave out the
// street's name if `is_known` accepts it.
pub fn around_house(line: Str, is_known: fn(Str) -> Bool) -> (List<Part>, List<Part>) {
  parts = comma_parts(line)
  at = street_position(parts) else return ([], [])
  rest = read_opening(parts[at].words).rest catch _ { return ([], []) }
  street = rest[..street_length(rest)]
  own = Part {
    words: if is_known(street_name.spell(street)) { rest[street.size..] } else { rest },
    is_aside: false,
  }

  note = Part { words: words_of(cut_note(line).1), is_aside: true }
  (parts[..at], [own] + parts[at + 1..] + [note])
}

// Gives a line's words with one spelling for its apartment, to compare lines that can't be read.
pub fn wording(line: Str) -> List<Text> {
  words = words_of(phone.removed(line).replace(",", " "))

  // Two lines with nothing but a phone number are told apart by that.
  respelled(if words.is_empty() { words_of(line) } else { words })
}

// If its period became a space, "Fl.-2" would be the "Fl -2" that's below ground.
fn words_of(text: Str) -> List<Text> { plain_words(text.lower_ascii().replace("fl.-", "fl-")) }

// Splits a line into the words between its commas or tabs. Brackets and dashes set off a part too.
fn comma_parts(line: Str) -> List<Part> {
  var text = cut_note(line).0.replace("\"", "").replace("\t", ",").replace(";", ",")
  for separator in [")", " - ", " – ", " — "] { text = text.replace(separator, "(") }

  var parts = List<Part>()
  for field in text.split(',') {
    for at, piece in field.split('(').list() {
      part = Part { words: words_of(piece), is_aside: at > 0 }
      if part.words.is_empty() { continue }
      if carries_on(parts, part) {
        parts[parts.size - 1].words.extend(part.words)
      } else {
        parts.push(part)
      }
    }
  }

  join_quadrant(edit parts)
  parts
}

// Gives the NW of "12 Oak St, NW" to the street. After a town, an apartment or another quadrant, NE
// is Nebraska.
fn join_quadrant(edit parts: List<Part>) {
  at = street_position(parts) else return
  next = parts.get(at + 1) else return
  if next.is_aside or not street_name.is_quadrant(next.words) { return }
  rest = read_opening(parts[at].words).rest catch _ { return }
  if street_length(rest) < rest.size or street_name.ends_in_quadrant(rest) { return }
  quadrant = parts.remove(at + 1)
  parts[at].words.extend(quadrant.words)
}

// Spots a part that belongs with the one before it.
fn carries_on(earlier: [Part], part: Part) -> Bool {
  previous = earlier.last() else return false

  // A spreadsheet may have the number in one column and the street in the next.
  if earlier.size == 1 and is_bare_number(previous.words) { return is_street_part(part.words) }
  part.is_aside and is_split_label(previous.words, part.words)
}

// The dash of "Space - 4" is a hyphen, but not that of "garden flat - 2" or "Trailer - 12 Oak St".
fn is_split_label(before: [Text], after: [Text]) -> Bool {
  starts_with_digit(after[0])
    and first_label(before[before.size - 1..] + after[..1])?.size == 2
    and (house_position(before) is not none or is_unit_part(before + after[..1]))
    and (is_unit_part(after[1..]) or house_position(after[1..]) is not none)
}

// Takes out any phone numbers, and a note in brackets, such as "(2 dogs)", but not an apartment
// such as "(unit 3)". Returns what's left of the line, and the note.
fn cut_note(written: Str) -> (Text, Text) {
  line = phone.removed(written)
  (before, some(rest)) = line.cut('(') else return (line, "")
  (inside, after) = rest.cut(')')
  if is_unit_part(words_of(inside)) { (line, "") } else { ("{before} {after else ""}", inside) }
}

fn street_position(parts: [Part]) -> Size? {
  parts.find_where(part => house_position(part.words) is not none)
}

// The house number comes first, unless it follows an apartment, as in "Apt 3 12 Oak St".
pub fn house_position(words: [Text]) -> Size? {
  at: Size = first_label(words)?.size else (if is_unit_word(try words.first()) { 2 } else { 0 })
  is_house = at + 1 < words.size and starts_with_digit(words[at]) and not is_ordinal(words[at])
  if is_house and not unit_words.begins_with_postcode(words) { at } else { none }
}

// How an address begins: any apartment that comes first, the house, and the words after that.
pub data Opening { unit: List<Text>, number: HouseNumber, suffix: Text, rest: List<Text> }

pub fn Opening.building_on(self, street: Str) -> Building {
  Building { street, number: @number, suffix: @suffix }
}

pub fn opening_of(line: Str) -> Opening? {
  parts = comma_parts(line)
  read_opening(parts[try street_position(parts)].words) catch _ { none }
}

fn read_opening(words: [Text]) -> Opening {
  at = house_position(words) else fail Unreadable.no_address
  var unit = respelled(words[..at])
  var house: Str = words[at]

  // "3/12 Oak St" is apartment 3 at number 12.
  if words[at].cut('/') is (apartment, some(rest)) {
    unit.push(apartment)
    house = rest
  }

  (number, letter) = read_house(house) else fail Unreadable.unclear_number
  is_half = words[at + 1] == "1/2"
  suffix = if is_half { letter + "½" } else { letter }
  Opening { unit, number, suffix, rest: words[at + 1 + Int(is_half)..] }
}

// Returns the building, and the words before it and after it that name an apartment.
fn read_street_part(words: [Text]) -> (Building, List<Text>, List<Text>) {
  opening = read_opening(words)
  rest = opening.rest
  street = rest[..street_length(rest)]
  if street.is_empty() { fail Unreadable.no_address }
  if street_name.has_house_number(street) { fail Unreadable.several_addresses }

  trailing = if is_state(rest[street.size..]) { [] } else { respelled(rest[street.size..]) }
  (opening.building_on(street_name.spell(street)), opening.unit, trailing)
}

// Reads "12", "12a" or "12-a". It refuses "12-14", which is a range in one town and a unit in
// another.
fn read_house(word: Str) -> (HouseNumber, Text)? {
  (digits, rest) = unicode.split_prefix_where(word, c => c.is_digit())
  letter = rest.strip_prefix("-") else rest
  if not (letter.is_empty() or is_letter(letter)) { return none }
  (try HouseNumber.of(try digits.to_int()), letter.upper_ascii())
}

// Returns how many of the words name the street. Any that are left name a door or the state.
fn street_length(words: [Text]) -> Size {
  // The search starts after the street's type, so that "Flat Rock Rd" and "N Front St" stay whole.
  from = (words.find_last_where(word => is_street_type(word)) else 0) + 1
  for at in from..words.size {
    if is_unit_word(words[at]) or is_position(words[at]) or is_state(words[at..]) { return at }
    if first_label(words[at..]) is not none and not is_in_street(words, at) { return at }

    // The 3B of "Oak St 3B" or "Oak St NW 3B" is an apartment, but the 9 of "County Rd 9" isn't.
    ends_street = from >= 2
      and words[from - 2] is not "county" | "state"
      and words[from..at].all(word => street_name.is_direction(word))
    if ends_street and has_digit(words[at]) and words[at].size <= 4 { return at }
  }

  words.size
}

// Spots a word of the street that looks like a door's, as in "W 42nd Fl 3", "County Rd No 9" or
// "Green Space Apt 4".
fn is_in_street(words: [Text], at: Size) -> Bool {
  so_far = street_name.shortened(words[..at])
  match words[at..] {
    ["no", ..] => so_far is "Rd" | "Hwy" | "Route" | "County Rd" | "State Rd"
    ["space" | "trailer", next, ..] =>
      next != "#" and is_unit_word(next) and not is_street_type(words[at - 1])
    else => so_far is "N" | "S" | "E" | "W" | "NE" | "NW" | "SE" | "SW"
  }
}

// Those before and after the street name the apartment. A town, a postcode or a note is ignored.
data OtherParts { before: List<Part>, after: List<Part>, ignored: List<Part> }

fn OtherParts.around(parts: [Part], street_at: Size) -> OtherParts {
  (earlier, later) = (parts[..street_at], parts[street_at + 1..])
  end = later.find_where(part => not part.is_unit()) else later.size
  OtherParts {
    before: earlier.filter(part => part.is_unit()),
    after: later[..end] + later[end..].filter(part => part.names_unit()),
    ignored: earlier.filter(part => not part.is_unit())
      + later[end..].filter(part => not part.names_unit()),
  }
}

fn unit_in(parts: [Part]) -> List<Text> { parts.flat_map(part => respelled(part.words)) }

fn Part.is_unit(self) -> Bool {
  lacks_number = not @is_aside and @words is [word] and unit_words.is_everyday_word(word)
  lacks_number or is_unit_part(@words) or @names_unit()
}

// An aside such as "(no 2 dogs)" is a note, though it starts like an apartment.
fn Part.names_unit(self) -> Bool {
  names_unit(@words) or (not @is_aside and (starts_like_unit(@words) or is_placed_unit(@words)))
}

// "Berth 4" may be a door, or a district such as "Dublin 4".
fn Part.has_unknown_word(self) -> Bool {
  not @is_aside and not @is_unit() and unit_words.is_word_and_number(@words)
}

// Returns the parts of each door that these words name.
fn read_units(words: [Text]) -> List<List<DoorPart>> {
  if words.is_empty() { return [[]] }
  names = words.filter(word => not is_unit_word(word))
  if words.any(word => is_plural(word)) {
    range = unit_range(names.join(" ")) else fail Unreadable.unclear_unit
    return range.map(name => [DoorPart { name }].list())
  }

  // "Floor 2 Apt 3" is one door, but "Apt 3 and 4" may be two.
  positions = names.count(word => is_position(word))
  if names.is_empty() or names.size > 2 * positions + 1 or unit_words.are_several_doors(names) {
    fail Unreadable.unclear_unit
  }

  [door_parts.read(words)]
}

fn unit_range(text: Str) -> List<Text>? {
  (from, some(to)) = text.cut('-') else return none
  first = try HouseNumber.of(try from.trim().to_int())
  last = try HouseNumber.of(try to.trim().to_int())
  if not (first <= last < first + max_units_in_range) { return none }
  List.filled_by(last - first + 1, step => "{first + step}")
}

// Tells "101-124" from a postcode such as "02719-2800".
pub fn is_range(words: [Text]) -> Bool {
  words is [word] and word.cut('-').0.size <= 4 and unit_range(word) is not none
}

fn is_street_part(words: [Text]) -> Bool {
  house_position(words) is none and not is_unit_part(words)
}

fn is_another_address(words: [Text]) -> Bool {
  at = house_position(words) else return false
  not is_unit_part(words[at + 1..])
}

pub fn is_bare_number(words: [Text]) -> Bool {
  words is [word] and starts_with_digit(word) and first_label(words) is none
}
