// Starts from the households that asked to be left alone, writes them down as some hand might, and
// expects the page to keep them out.
import random
import ./problems
import ./roll { Listing }

// Each street as the page shows it, and as somebody writes it.
table Street | shown: Str    | written: Str {
  oak        | "Oak St"      | "oak street"
  broadway   | "Broadway"    | "BROADWAY"
  second     | "N 2nd Ave"   | "North Second Ave."
  county     | "County Rd 9" | "County Road 9"
  saint      | "St Anns Rd"  | "Saint Ann’s Rd"
}

const houses: List<Text> = ["2", "12", "12A", "12½", "14"]

fn town() -> Listing {
  lines = Street.all.flat_map(street => houses.map(house => "{house} {street.shown}\n"))
  Listing.read(lines.join(""))
}

fn kept_out(listed: Listing, excluded: Listing) -> List<Text> {
  left = roll.eligible(listed.doors(), excluded.doors())
  listed.doors().filter(door => not left.has(door)).map(door => door.label())
}

const remark_words: List<Text> = [
  "dog", "big", "has", "3", "Springfield", "IL", "62701", "no", "leaflets", "St Louis", "please!",
]

test "an exclusion keeps just its building out, whatever words run on from it" (
  street: Street,
  seed: u32,
) {
  var rng = random.new(seed)
  house = houses[rng.below(houses.size)]
  remark = ["dog", "Springfield", "has"][rng.below(3)]
    + rng.sample(remark_words, rng.below(4)).map(word => " {word}").join("")
  line = "{house} {street.written}{each(" ", ": ", "-", "/", "—", " *")}{remark}"
  listed = town()
  excluded = Listing.read_exclusions(line, listed)
  expect (line, kept_out(listed, excluded)) == (line, ["{house} {street.shown}"])
  expect problems.in_exclusions(listed, excluded) is [problem]
    and problem.message.ends_with("this keeps out all of {house} {street.shown}")
}
