fn labels(line: Str) -> Text { read(line).map(door => door.label()).join("; ") }

test "a house is the same door however it's written" {
  line = each(
    "12 Oak St",
    " 12  OAK STREET. ",
    "012 oak st",
    "12\tOak St\tFairhaven",
    "\"12 Oak St\",Fairhaven",
    "12 Oak St, Fairhaven, FL 33101",
    "12 Oak St, Hartford, CT 06101",
    "12 Oak St, 33101",
    "12 Oak St, Carlton, 3053",
    "Ann Lee, 12 Oak St",
    "12 Oak St (2 dogs)",
    "12 Oak St - asked us not to call",
  )
  expect read(line) == [Door { building: Building { street: "Oak St", number: 12 } }]
}

test "a town, a postcode or a note may look like an apartment" {
  rest = each(
    ", FL",
    " FL",
    " FL 33101",
    ", FL 33101-1234",
    ", FL33101",
    ", Miami FL",
    ", Miami, FL USA",
    ", Miami, FL - 33101",
    ", Space Coast",
    ", Trailer Park",
    ", Ste-Foy",
    ", Unity",
    ", Aptos",
    ", Romford, RM1 1AA",
    ", Fairhaven, Ward 4",
    ", PO Box 7",
    ", has 2 dogs",
    ", dog, trailer",
    ", no answer",
    ", no-one home",
    ", no 2nd visit",
    ", lot 4 is vacant",
    ", leave with apt 3",
    " (no 2 dogs)",
    " (trailer)",
    " (trailer in the yard)",
    " (rear unit)",
    " (flat-coated retriever)",
    " (dog on floor 2)",
    " (gate 4)",
    " (dog) (gate 4)",
    " - gate 4",
    " - space 4 parking",
    " - 2nd floor is vacant",
    ", rear unit has a dog",
    ", B&B",
    ", Smith & Sons",
    ", Fairhaven, +1 555 0123",
    ", and 2 dogs",
    " (also 2 dogs)",
    " (call between 2 and 4)",
    " (next to 14 Oak St)",
  )
  expect labels("12 Oak St{rest}") == "12 Oak St"
}

type Digit = Int where 0 <= it <= 9
type Capital = u8 where 'A' <= it <= 'Z'

test "a whole British postcode after a comma changes no door" (
  district: Digit,
  sector: Digit,
  unit: (Capital, Capital),
) {
  inward = "{each(" ", "")}{sector}{Char(unit.0)}{Char(unit.1)}"
  for area in ["B", "LS", "RM", "PH", "NE", "SW"] {
    for ending in ["", "2", "A"] { expect_ignored("{area}{district}{ending}{inward}") }
  }
}

fn expect_ignored(postcode: Str) {
  for (before, after) in [
    ("", ""), ("", " UK"), (", Apt 3", ""), ("", ", Apt 3"), (", Leeds", ""),
  ] {
    line = "12 Oak St{before}, {postcode}{after}"
    meant = if line.contains("Apt 3") { "12 Oak St #3" } else { "12 Oak St" }
    expect (line, labels(line) catch why { why.name }) == (line, meant)
  }
}

expect labels("12 Oak St, Rm1 2nd Fl") == "12 Oak St #Floor 2 Room 1"

test "an apartment is separated from its house number" {
  line = each(
    "12 Oak St Apt 3B",
    "12 Oak St., Apt. #3b",
    "12 Oak St #3-B",
    "Flat 3B, 12 Oak Street",
    "Apt 3B 12 Oak St",
    "3b/12 Oak St",
    "12 Oak St 3B",
    "12 Oak St, 03B, Fairhaven",
    "12 Oak St (unit 3B)",
    "12 Oak St, Fairhaven, Apt 3B",
    "12 Oak St, Trailer Space 3B",
    "12\tOak St\tSpace\t3B",
  )
  building = Building { street: "Oak St", number: 12 }
  expect read(line) == [Door { building, parts: [DoorPart { name: "3B" }] }]
}

test "a letter or a half makes another house" {
  expect labels("12a Oak St") == "12A Oak St"
  expect labels(each("12 1/2 Oak St", "12½ Oak St")) == "12½ Oak St"
}

test "a street's name may look like an apartment or a number" {
  street = each(
    "Flat Rock Rd",
    "N Front St",
    "County Rd 9",
    "2nd Ave",
    "42 St",
    "Broadway",
    "Ave B",
    "Oak St N",
    "No 5 Rd",
    "County Rd No 9",
    "Hwy No 7",
    "W Fl-44",
    "Space Center Blvd",
    "Green Space",
    "Old Trailer",
    "Town And Country Dr",
  )
  expect labels("12 {street}") == "12 {street}"
  expect labels("12 {street} apt 4") == "12 {street} #4"
}

test "a comma before a street's quadrant changes nothing, whatever else is on the line" {
  start = each("12 Oak St", "12A Broadway", "Apt 3, 12 2nd Ave.", "Ann Lee, 12\tCounty Rd 9")
  quadrant = each("NE", "nw", "SE", "Sw", "N.W.", "Southeast")
  rest = each("", ", Apt 4", ", Washington, DC 20001", " (dog)", ", NE", ", Berth 4")
  for comma in [", ", "\t"] {
    expect (labels("{start}{comma}{quadrant}{rest}") catch why { why.name })
      == (labels("{start} {quadrant}{rest}") catch why { why.name })
  }
}

test "a direction after a street's type changes nothing about the door that follows" {
  direction = each("NW", "se", "N.W.", "Northeast", "N", "West")
  street = street_name.spell(plain_words("Oak St {direction}"))
  for door in ["3B", "3", "101", "B-2", "3 rear", "Apt 3", "Fl 2", "Rear", "3B, Fairhaven", "3 4"] {
    expect (door, labels("14 Oak St {direction} {door}") catch why { why.name })
      == (door, labels("14 Oak St {door}").replace("Oak St", street) catch why { why.name })
  }
}

test "a quadrant anywhere else is a state or a note" {
  expect labels("12 Oak St{each(", Omaha, NE", ", NE 68102", " (NE)", " - NE")}") == "12 Oak St"
  expect labels("12 Oak St{each(" ", ", ")}Apt 3, NE") == "12 Oak St #3"
}

test "doors that differ stay different" {
  expect labels("12 Oak St, garden flat") == "12 Oak St #GARDEN"
  expect labels("12 Oak St, PH") == "12 Oak St #Penthouse"
  expect labels("12 Oak St rear") == "12 Oak St #Rear"
  expect labels("12 Oak St, Bldg 2, Apt 3") == "12 Oak St #Bldg 2, Apt 3"
  expect labels("12 Oak St Apt 1-2") == "12 Oak St #1-2"
}

test "a letter, a lot, a room or a building may be joined to its word too" {
  expect labels("12 Oak St, {each("AptB", "UnitB", "Apt-B", "Space B")}") == "12 Oak St #B"
  expect labels("12 Oak St, {each("Apt: AA", "Trailer AA")}") == "12 Oak St #AA"
  expect labels("12 Oak St, {each("Lot12", "Lot No. 12", "Fairhaven, Lot 12")}")
    == "12 Oak St #Lot 12"
  expect labels("12 Oak St {each("Rm4", "Room: 4")}") == "12 Oak St #Room 4"
  expect labels("12 Oak St, {each("Bldg 2 Apt 3", "Bldg2 Spc3")}") == "12 Oak St #Bldg 2, Apt 3"
  expect labels("12 Oak St, Apts:1-2") == "12 Oak St #1; 12 Oak St #2"
}

test labels {
  "12 Oak St, Fl 2 Apt 3"        => "12 Oak St #Floor 2, Apt 3"
  "12 Oak St 2nd Fl, Apt3"       => "12 Oak St #Floor 2, Apt 3"
  "12 Oak St, Apt 3 2nd floor"   => "12 Oak St #Floor 2, Apt 3"
  "12 Oak St, second floor flat" => "12 Oak St #Floor 2"
  "12 Oak St, thirtieth floor"   => "12 Oak St #Floor 30"
  "12 Oak St, Fl -1"             => "12 Oak St #Floor -1"
  "12 Oak St, Fl G"              => "12 Oak St #Floor G"
  "12 Oak St, ground floor"      => "12 Oak St #GROUND Floor"
  "12 Oak St, Apt 3, Ward 4"     => "12 Oak St #3"
  "12 Oak St Apt 3, Ward 4"      => "12 Oak St #3"
  "12 Oak St, Apt 3, FL"         => "12 Oak St #3"
  "12 Second Ave second floor"   => "12 2nd Ave #Floor 2"
  "12 Broadway 2nd Fl"           => "12 Broadway #Floor 2"
  "12 W 42nd Fl 3"               => "12 W 42nd #Floor 3"
}

test "an apartment is called one just where it follows another part" {
  (written, shown) = each(
    (", Rear, Apt 3", "Rear, Apt 3"),
    (", Apt 3, Rear", "3 Rear"),
    (", Rear Building, Apt 3", "Rear Bldg, Apt 3"),
    (", ground floor, Apt 3", "GROUND Floor, Apt 3"),
    (", Bldg 2, garden floor", "Bldg 2 GARDEN Floor"),
    (", Apt 3, Bldg Rear", "Bldg Rear, Apt 3"),
    (", Bldg 2, Unit East", "Bldg 2, Apt EAST"),
    (" Rear Cottage", "Rear COTTAGE"),
    (" Rear Cottage, Fl 2", "Floor 2 Rear COTTAGE"),
  )
  expect labels("12 Oak St{written}") == "12 Oak St #{shown}"
}

test "a word and what follows a dash or the state aren't always one name" {
  expect labels("Parking lot - 12 Oak St") == "12 Oak St"
  expect labels("12 Oak St, garden flat (rear)") == "12 Oak St #GARDEN Rear"
  expect labels("12 Oak St, ground floor - 2") == "12 Oak St #GROUND Floor, Apt 2"
  expect labels("12 Oak St{each(", Miami FL (Apt3)", ", Miami, FL - Apt3", " FL Apt 3")}")
    == "12 Oak St #3"
}

expect labels("12 Oak St, Apts 9-11") == "12 Oak St #9; 12 Oak St #10; 12 Oak St #11"
expect read("12 Oak St Apts 1-500").size == 500

test "a line that needs a guess is refused" {
  expect read(each("", "Oak St", "12", "PO Box 7", "2nd Ave", "12 1/2")) fails Unreadable.no_address
  expect read(each("12-14 Oak St", "99999999999999999999 Oak St")) fails Unreadable.unclear_number
}

test "an unclear apartment is refused" {
  unit = each("Apt", "Apt 3, 4", "Apt 3 and 4", "Apts 9-2", "Apts 1-501", "Apts A-F")
  expect read("12 Oak St {unit}") fails Unreadable.unclear_unit
}

test "a space or a trailer is as unclear as an apartment would be" {
  unit = each("Spc", "Trailer", "Spc 3 and 4", "Space 3 and 4", "No 3 & 4", "Apt3 and 4")
  expect read("12 Oak St, {unit}") fails Unreadable.unclear_unit
}

test "a second address on a line is never dropped in silence" {
  line = each(
    "12 Oak St, 14 Oak St",
    "12 and 14 Oak St",
    "12 Oak St 14 Oak St",
    "12, 14 Oak St",
    "12 - 14 Oak St",
    "12 Broadway; 14 Broadway",
    "12 Oak St, and 14",
    "12 Oak St Apt 3 (also 14 Oak St)",
  )
  expect read(line) fails Unreadable.several_addresses
}

const pieces: List<Text> = [
  "12", "3b", "1/2", "1-4", "oak", "st", "apt", "apts", "#", ",", "rear", "é", "-", "/",
]

test "any jumble of words is either read or refused" (picks: List<u8>, tail: Text) {
  line = picks.map(pick => pieces[pick % pieces.size]).join(" ") + tail
  doors = read(line) catch _ { return }
  expect doors.size > 0 and doors.all(door => not door.building.street.is_empty())
}
