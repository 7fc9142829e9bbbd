// Starts from the households that asked to be left alone, writes them down as some hand might, and
// expects the page to keep them out.
import random
import ./problems
import ./roll

// Each street as the page shows it, and as somebody writes it.
table Street | shown: Str    | written: Str {
  oak        | "Oak St"      | "oak street"
  broadway   | "Broadway"    | "BROADWAY"
  second     | "N 2nd Ave"   | "North Second Ave."
  county     | "County Rd 9" | "County Road 9"
  saint      | "St Anns Rd"  | "Saint Ann’s Rd"
}

const houses: List<Text> = ["2", "12", "12A", "12½", "14"]

fn town() -> Listing {
  lines = Street.all.flat_map(street => houses.map(house => "{house} {street.shown}\n"))
  Listing.read(lines.join(""))
}

fn kept_out(listed: Listing, excluded: Exclusions) -> List<Text> {
  left = roll.eligible(listed.doors(), excluded.doors())
  listed.doors().filter(door => not left.has(door)).map(door => door.label())
}

const remark_words: List<Text> = [
  "dog", "big", "has", "3", "Springfield", "IL", "62701", "no", "leaflets", "St Louis", "please!",
]

test "an exclusion keeps just its building out, whatever words run on from it" (
  street: Street,
  seed: u32,
) {
  var rng = random.new(seed)
  house = houses[rng.below(houses.size)]
  remark = ["dog", "Springfield", "has"][rng.below(3)]
    + rng.sample(remark_words, rng.below(4)).map(word => " {word}").join("")
  line = "{house} {street.written}{each(" ", ": ", "-", "/", "—", " *")}{remark}"
  listed = town()
  excluded = Exclusions.read(line, listed)
  expect (line, kept_out(listed, excluded)) == (line, ["{house} {street.shown}"])
  expect problems.in_exclusions(listed, excluded) is [problem]
    and problem.message.ends_with("this keeps out all of {house} {street.shown}")
}

fn has_several(line: Str) -> Bool {
  Exclusions.read(line, town()).lines.any(it => it.fault == :second_address)
}

// What goes before and after a second address.
const links: List<(Text, Text)> = [
  (" ", ""), (", ", ""), ("; ", ""), ("\t", ""), (" and ", ""), (", and ", ""), ("&", ""),
  (" + ", ""), ("/", ""), (" or ", ""), (", or ", ""), (", and No ", ""), (", Mrs Lee at ", ""),
  (", 2 dogs, and ", " too"), (" - ", ""), (" - Apt 3 ", ""), (" (", ")"), (" (also ", ")"),
]

test "a second address on a listed street is noticed, however it's joined on" (
  first: Street,
  second: Street,
  seed: u32,
) {
  var rng = random.new(seed)
  start = "{houses[rng.below(houses.size)]} {first.written}"
    + ["", "", " Apt 3", ", Fl 2", " dog", ", Berth 4"][rng.below(6)]
  other = "{houses[rng.below(houses.size)]} {second.written}"
  expect links
      .map(((before, after)) => "{start}{before}{other}{after}")
      .filter(it => not has_several(it))
    == []
}

test "so is one that's shortened, or on a street that isn't listed" {
  line = each(
    "12 Oak St and 14",
    "12 Oak St, and 14",
    "12 Oak St, 14 & 16",
    "12 Oak St (also 14)",
    "12, 14 Oak St",
    "12 - 14 Oak St",
    "12 14 Broadway",
    "12 and 14 Elm Ave",
    "12 Oak St, 9 Elm Ave",
    "12 Oak St 9A Elm Ave",
    "12 Oak St (also 9 Elm Ave)",
    "12 Oak St, 14-16 Broadway",
    "12 Oak St, Fl 2/2 Broadway",
    "Mrs Lee at 14 Oak St, 12 Oak St",
  )
  expect has_several(line)
}

test "a number in a remark or in a door's name is no second address" {
  rest = each(
    ", 2 dogs",
    ", 2 dogs and 3 cats",
    ", 2 dogs in the drive",
    " 2 dogs",
    " has 2 big dogs",
    " Springfield IL 62701 big dog",
    " (2 dogs in drive)",
    " (next to 14 Oak St)",
    " (call between 2 and 4)",
    " dog (call between 2 and 4)",
    " Apt 3 and 4",
    " Apt 3, 4 and 5",
    " Apts 1-2, and 5",
    ", Flat 3 Rose Court",
    ", Miami, FL 33101",
  )
  expect not has_several("12 Oak St{rest}")
  expect kept_out(town(), Exclusions.read("12 Oak St{rest}", town())) == ["12 Oak St"]
}

test "nor is a number in the name of a listed street" {
  listed = Listing.read("12 Route 9W Service Rd")
  expect Exclusions.read("12 Route 9W Service Rd, 2 dogs", listed).lines[0].fault
    == :unreadable(:several_addresses)
}
