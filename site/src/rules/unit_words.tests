// Starts from a door, writes it as some hand might, and expects the page to get that door back.
import random
import ./address
import ./exclusions { Exclusions }
import ./listing { Listing }
import ./roll

table Word  | text: Str {
  apt       | "Apt"
  apt_dot   | "Apt."
  apartment | "Apartment"
  unit      | "Unit"
  flat      | "Flat"
  suite     | "Suite"
  ste       | "Ste"
  spc       | "Spc"
  space     | "Space"
  trlr      | "Trlr"
  trailer   | "Trailer"
  no        | "No"
  no_dot    | "No."
  apt_no    | "Apt No"
  hash      | "#"
}

table Joint   | text: Str {
  space       | " "
  nothing     | ""
  hyphen      | "-"
  dash        | " - "
  colon       | ":"
  colon_space | ": "
  hash        | " #"
}

// Where the door's name goes, as the text before it and after it. STREET stands for "12 Oak St".
table Place   | before: Str           | after: Str {
  next        | "STREET "             | ""
  comma       | "STREET, "            | ""
  tab         | "STREET\t"            | ""
  before_town | "STREET, "            | ", Miami, FL 33101"
  after_town  | "STREET, Fairhaven, " | ""
  before_note | "STREET "             | " (2 dogs)"
  brackets    | "STREET ("            | ")"
  dash        | "STREET - "           | ""
  first       | ""                    | ", STREET"
  first_bare  | ""                    | " STREET"
}

type Case = mixed | lower | upper

// There are few numbers, so that two lines often name one door.
table Number | text: Str {
  two        | "2"
  twelve_b   | "12B"
  high       | "1204"
}

table FloorWord | text: Str {
  floor         | "Floor"
  fl            | "Fl"
  fl_dot        | "Fl."
}

table Level  | number: Int | short: Str | long: Str {
  two        | 2           | "2nd"      | "Second"
  three      | 3           | "3rd"      | "Third"
  twelve     | 12          | "12th"     | "Twelfth"
  twenty_one | 21          | "21st"     | "Twenty-first"
}

type Name =
  | whole_building
  | apartment(Word, Joint, Number)
  | floor(FloorWord, Joint, Level)
  | ordinal_floor(FloorWord, Level, is_long: Bool, has_hyphen: Bool)

data Written { is_next_door: Bool = false, name: Name, place: Place, case: Case }

fn Written.building(self) -> Text {
  if @is_next_door { "14 Oak St" } else { "12 Oak St" }
}

fn Written.line(self) -> Text {
  name = match @name {
    :whole_building => return @building()
    :apartment(word, joint, number) => "{word.text}{joint.text}{number.text}"
    :floor(word, joint, level) => "{word.text}{joint.text}{level.number}"
    :ordinal_floor(word, level, is_long, has_hyphen) => "{if is_long { level.long } else { level.short }}{if has_hyphen { "-" } else { " " }}{word.text}"
  }

  line = "{@place.before}{name}{@place.after}".replace("STREET", @building())
  match @case {
    :mixed => line
    :lower => line.lower_ascii()
    :upper => line.upper_ascii()
  }
}

// The door that the writer had in mind, as the page shows it.
fn Written.meant(self) -> Text {
  match @name {
    :whole_building => @building()
    :apartment(_, _, number) => "{@building()} #{number.text}"
    :floor(_, _, level) | :ordinal_floor(_, level, _, _) => "{@building()} #Floor {level.number}"
  }
}

fn Written.keeps_out(self, other: Written) -> Bool {
  @meant() == other.meant() or (@name == :whole_building and @building() == other.building())
}

// Returns the lines, out of all the ways to place this name, that aren't read as they're meant.
fn misread(name: Name) -> List<Text> {
  Place.all
    .flat_map(place => Case.all.map(case => Written { name, place, case }))
    .filter(
      it => (address.read(it.line()).map(door => door.label()) catch _ { [] }) != [it.meant()]
    )
    .map(it => it.line())
}

test "every spelling of an apartment is read as that apartment" {
  for word in Word.all {
    for joint in Joint.all {
      for number in Number.all { expect misread(:apartment(word, joint, number)) == [] }
    }
  }
}

test "every spelling of a floor is read as that floor" {
  for word in FloorWord.all {
    for level in Level.all {
      for joint in Joint.all { expect misread(:floor(word, joint, level)) == [] }
      for is_long in [false, true] {
        for has_hyphen in [false, true] {
          expect misread(:ordinal_floor(word, level, is_long, has_hyphen)) == []
        }
      }
    }
  }
}

test "the doors to leaflet are those that were meant, less those that were meant to be kept out" (
  listed: List<Written>,
  excluded: List<Written>,
) {
  var wanted = List<Text>()
  for it in listed {
    is_plain_house =
      listed.all(other => other.is_next_door != it.is_next_door or other.name == :whole_building)
    is_out = excluded.any(
      exclusion => exclusion.keeps_out(it)
        or (is_plain_house and exclusion.is_next_door == it.is_next_door)
    )
    if not is_out and not wanted.has(it.meant()) { wanted.push(it.meant()) }
  }

  addresses = Listing.read(listed.map(it => it.line()).join("\n"))
  exclusions = Exclusions.read(excluded.map(it => it.line()).join("\n"), addresses)
  expect roll.eligible(addresses.doors(), exclusions.doors()).map(door => door.label()) == wanted
  expect roll.unread_except(addresses, exclusions) == []
}

const remarks: List<Text> = [
  "dog", "2 dogs", "and 4", "and 14 Oak St", "14 Oak St", "No 3 and 4", "2nd floor is vacant",
  "Apts A-F", "Upper and Lower", "Berth 4", "leave with apt 3",
]

test "an exclusion keeps its door out, whatever remark follows it" (name: Name, case: Case) {
  door = Written { name, place: each(Place.next, Place.comma), case }.line()
  listed = Listing.read(door)
  lines = remarks.flat_map(remark => ["{door}, {remark}", "{door} ({remark})", "{door} - {remark}"])
  expect lines.filter(
    line => roll.eligible(listed.doors(), Exclusions.read(line, listed).doors()) != []
  ) == []
}

test "a door's building, lot, floor, apartment and room may be written in any order" (seed: u32) {
  var rng = random.new(seed), written = List<Text>(), shown = ""
  for word in ["Bldg", "Lot", "Floor", "Apt", "Room"] {
    if rng.chance(0.4) { continue }
    number = rng.between(1, 3)
    written.push("{word}{if rng.chance(0.5) { " " } else { "-" }}{number}")
    shown.add(match (word, shown.is_empty()) {
      ("Apt", true) => "{number}"
      ("Apt", false) => ", Apt {number}"
      (_, true) => "{word} {number}"
      (_, false) => " {word} {number}"
    })
  }

  if shown.is_empty() { return }
  rng.shuffle(edit written)
  line = "12 Oak St{each(" ", ", ")}{written.join(each(" ", ", "))}"
  expect (line, address.read(line).map(it => it.label())) == (line, ["12 Oak St #{shown}"])
}

// The doors that have no number, as they're written and as they're shown.
table Position | text: Str    | shown: Str {
  front        | "Front"      | "Front"
  rear         | "rear"       | "Rear"
  upper        | "Upper"      | "Upper"
  upstairs     | "Upstairs"   | "Upper"
  lower        | "Lower"      | "Lower"
  downstairs   | "downstairs" | "Lower"
  basement     | "Basement"   | "Basement"
  bsmt         | "BSMT"       | "Basement"
  penthouse    | "Penthouse"  | "Penthouse"
}

test "a door with no number is the same door with any word for an apartment, or with none" {
  (door, start) = (each(Position.all), each("12 Oak St ", "12 Oak St, ", "12 Oak St\t"))
  words = ["Apt", "Apt.", "Apartment", "Unit", "Flat", "Suite", "Ste"]
  names = words.flat_map(word => ["{door.text} {word}", "{word} {door.text}"]) + [Text(door.text)]
  for name in names {
    for line in ["{start}{name}", "{start}{name}, Miami, FL 33101", "{name}, 12 Oak St"] {
      expect (line, address.read(line).map(it => it.label())) == (line, ["12 Oak St #{door.shown}"])
    }
  }
}

type Letter = u8 where 'a' <= it <= 'z'
type ShortNumber = Int where 0 <= it <= 999

test "a numbered door with any other word is set aside, and never merged with another" (
  ending: List<Letter>,
  number: ShortNumber,
) {
  // No word that the page knows begins like these.
  word = each("Berth", "Étage", "Boat-slip") + ending.map(letter => "{Char(letter)}").join("")
  door = "{word}{each(" ", "", "-", ": ", " #", " No. ")}{number}"
  for line in ["12 Oak St, {door}", "12 Oak St (dog), {door}, Miami", "12\tOak St\t{door}"] {
    listing = Listing.read(line)
    expect listing.entries == []
    expect listing.unread.map(it => it.why.reason) == ["The apartment is missing or unclear"]
    expect roll.unread_except(listing, Exclusions.read("12 Oak St", listing)) == []
    expect Exclusions.read(line, listing).doors().map(it => it.label()) == ["12 Oak St"]
  }
}

test "an unreadable address is excluded by just the lines that name the same door" (
  listed: Name,
  excluded: Name,
  case: Case,
) {
  entry = Written { name: listed, place: :comma, case }
  exclusion = Written { name: excluded, place: each(Place.next, Place.comma), case: :mixed }
  addresses = Listing.read("12-{entry.line()}")
  unread = roll.unread_except(addresses, Exclusions.read("12-{exclusion.line()}", addresses))
  expect unread.is_empty() == (entry.meant() == exclusion.meant())
}

// There are few numbers, so that two doors often share a part.
type Few = Int where 1 <= it <= 2

data Parts { bldg: Few?, lot: Few?, floor: Few?, apt: Few?, room: Few?, is_rear: Bool }

fn Parts.names(self) -> List<Text> {
  numbered = [
    ("Apt", @apt),
    ("Fl", @floor),
    ("Bldg", @bldg),
    ("Rm", @room),
    ("Lot", @lot),
  ].filter_map(((word, number)) => "{word} {try number}")
  if @is_rear { numbered + [Text("Rear")] } else { numbered }
}

test "an exclusion covers a door just if either has all of the other's parts" (
  listed: Parts,
  excluded: Parts,
) {
  (has, asked) = (listed.names(), excluded.names())
  is_out = asked.all(it => has.has(it)) or has.all(it => asked.has(it))
  addresses = Listing.read("12 Oak St, {has.join(", ")}\n14 Oak St, {asked.join(", ")}")
  exclusions = Exclusions.read("12 Oak St {asked.reversed().join(" ")}", addresses)
  expect roll.eligible(addresses.doors(), exclusions.doors()).map(door => door.building.number)
    == if is_out { [14].list() } else { [12, 14].list() }
  expect roll.idle_exclusions(addresses, exclusions).is_empty() == is_out
}
