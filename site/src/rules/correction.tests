import random { Rng }
import ./exclusions { Exclusions }
import ./hold
import ./listing { Listing }
import ./merges
import ./problems
import ./roll
import ./street_list { StreetList }

fn corrections_of(pairs: [(Text, Text)]) -> Corrections { Map.of(pairs, pair => pair) }

fn labels(addresses: Str, corrections: Corrections) -> List<Text> {
  Listing.read(addresses).corrected(corrections).doors().map(door => door.label())
}

test "a correction is for one whole street name, however that's written" {
  corrections = corrections_of([("Oka St", "Oak St"), ("Oak", "Oak St")])
  expect labels("14A Oka St\n16 OKA STREET, Apt 3\n113 oka st.\n1 oak", corrections)
    == ["14A Oak St", "16 Oak St #3", "113 Oak St", "1 Oak St"]
  expect labels("16 Oka Ave\n1 N Oka St\n2 Oka St N\n3 Oak Ave", corrections)
    == ["16 Oka Ave", "1 N Oka St", "2 Oka St N", "3 Oak Ave"]
}

test "a line that can't be read stays as it was written" {
  listing = Listing.read("12-14 Oka St\n16 Oka St Apts A-F")
    .corrected(corrections_of([("Oka St", "Oak St")]))
  expect listing.entries == []
  expect listing.unread.map(it => (it.line.text, it.why))
    == [("12-14 Oka St", :unclear_number), ("16 Oka St Apts A-F", :unclear_unit)]
}

test "a correction is in use just while the junctions lack one street and have the other" {
  saved = corrections_of([("Oka St", "Oak St"), ("Oak St", "Elm Ave")])
  (streets, expected) = each(
    ("0 Oak St, 0 Elm Ave", "1 Oak St, 2 Oak St"),
    ("0 Oak St, 0 Oka St", "1 Oka St, 2 Oak St"),
    ("0 Elm Ave", "1 Oka St, 2 Elm Ave"),
    ("", "1 Oka St, 2 Oak St"),
  )
  corrections = in_use(saved, StreetList.read(streets).blocks)
  expect labels("1 Oka St\n2 Oak St", corrections).join(", ") == expected
}

// All that the two lists come to, apart from the pasted text.
data Outcome {
  eligible: List<Text>,
  unread: List<Size>,
  warnings: List<(Size, Text)>,
  holds: List<Size>,
}

fn outcome(addresses: Str, exclusions: Str, corrections: Corrections) -> Outcome {
  written = Listing.read(addresses)
  listed = written.corrected(corrections)
  excluded = Exclusions.read(exclusions, written, corrections: corrections)
  Outcome {
    eligible: roll.eligible(listed.doors(), excluded.doors()).map(door => door.label()),
    unread: roll.unread_except(listed, excluded).map(it => it.line.number),
    warnings: problems.in_exclusions(listed, excluded).map(it => (it.line.number, it.message)),
    holds: hold.in_exclusions(listed, excluded).map(it => it.line.number),
  }
}

const oak_spellings: List<Text> = ["Oak St", "Oka St", "Oak", "Oak St Springfield"]

fn to_oak() -> Corrections { Map.of(oak_spellings[1..], it => (copy it, "Oak St")) }

test "an exclusion keeps its building out, whichever spelling each list has" {
  (listed, asked) = (oak_spellings[each(0..4)], oak_spellings[each(0..4)])
  found = outcome(
    "12 Oak St\n14 {listed} Apts 1-2\n14 {listed} Apts A-F",
    "14 {asked}{each("", " (dog)", " dog", ": dog", " Apt 3 dog", ", Berth 4", ", 2 dogs")}",
    to_oak(),
  )
  expect found.eligible == ["12 Oak St"] and found.unread == [] and found.holds == []
  expect found.warnings.all(((_, message)) => message.ends_with("keeps out all of 14 Oak St"))
}

test "one for an apartment keeps out just that, and needs no warning" {
  (listed, asked) = (oak_spellings[each(0..4)], oak_spellings[each(0..4)])
  found = outcome("14 {listed} Apts 1-2", "14 {asked} Apt 1", to_oak())
  expect found.eligible == ["14 Oak St #2"] and found.warnings == []
}

test "it keeps out a plain house and warns, but not if another spelling lists apartments there" {
  (listed, asked) = (oak_spellings[each(0..4)], oak_spellings[each(0..4)])
  found = outcome("14 {listed}", "14 {asked} Apt 1", to_oak())
  expect found.eligible == [] and found.warnings.size == 1 and found.holds == []
  expect outcome("14 {listed}\n14 Oka St Apt 2", "14 {asked} Apt 1", to_oak()).eligible
    == ["14 Oak St", "14 Oak St #2"]
}

test "a second house holds the sheets back, whichever spelling each list has" {
  (listed, asked) = (oak_spellings[each(0..4)], oak_spellings[each(0..4)])
  expect outcome("1 Elm Ave\n14 {listed}", "1 Elm Ave (also 14 {asked})", to_oak()).holds == [1]
}

test "an exclusion on a longer street isn't corrected, but still keeps out what it did" {
  expect outcome("12 Oak St\n14 Oak", "12 Oak Ave", to_oak()).eligible == ["12 Oak St", "14 Oak St"]
  expect outcome("12 Oak St\n14 Oak", "14 Oak Ave", each(Corrections(), to_oak())).eligible
    == ["12 Oak St"]
}

test "correcting one street lets no door back in on another, unless the exclusion is now exact" {
  corrections = corrections_of([("Oka St", "Oak St")])
  expect outcome("14 Oak\n16 Oka St", "14 Oak St", corrections).eligible == ["16 Oak St"]
  expect outcome("14 Oak\n14 Oka St", "14 Oak St", corrections).eligible == ["14 Oak"]
}

// Each street as somebody writes it, and as it would be mended by hand.
const slips: List<(Text, Text)> = [
  ("Oak St", "Oak St"), ("oka street", "Oak St"), ("OAKE ST.", "Oak St"), ("Oka Ave", "Oka Ave"),
  ("Broadway", "Broadway"), ("Brodway", "Broadway"),
]

// Returns a few lines as they're pasted, and as they'd be mended.
fn pasted_and_mended(endings: [Text], edit rng: Rng) -> (Text, Text) {
  var pasted = "", mended = ""
  for _ in 0..rng.between(1, 8) {
    (written, meant) = slips[rng.below(slips.size)]
    (house, ending) = (rng.between(1, 3), endings[rng.below(endings.size)])
    pasted.add("{house} {written}{ending}\n")
    mended.add("{house} {meant}{ending}\n")
  }

  (pasted, mended)
}

test "corrections come to the same as mending both lists by hand" (seed: u32) {
  var rng = random.new(seed)
  doors: List<Text> = ["", "", " Apt 1", ", Fl 2", " Apts 1-2"]
  (addresses, mended_addresses) = pasted_and_mended(doors + [" Apts A-F"], edit rng)
  (exclusions, mended_exclusions) =
    pasted_and_mended(doors + [" dog", " Apt 1 dog", ", 2 dogs", ", Berth 4", " and 2"], edit rng)
  corrections =
    corrections_of([("Oka St", "Oak St"), ("Oake St", "Oak St"), ("Brodway", "Broadway")])
  var corrected = outcome(addresses, exclusions, corrections)

  // A warning may quote "Oka St And 2", which is a whole name of its own.
  for edit warning in corrected.warnings {
    for misspelled, chosen in corrections {
      warning.1 = warning.1.replace("{misspelled} And 2", "{chosen} And 2")
    }
  }

  expect corrected == outcome(mended_addresses, mended_exclusions, Map())
}

// Streets that may have an apartment in them, with the word that Oak St would lose.
const run_together: List<(Text, Text)> = [
  ("Oak St", ""), ("Oka St", ""), ("Oak Stret", ""), ("Oak St Springfield", ""),
  ("Oak Stret 3", "3"), ("Oak Stret 4", "4"), ("Oka 3B", "3b"), ("Oak St B", "B"),
  ("A Oak St", "A"), ("Oak St Apt 3B Hartford CT", "3b"),
]

test "lines get a warning just if corrections make them one door and drop what may part them" (
  seed: u32,
) {
  var rng = random.new(seed)
  picks = List.filled_by(
    rng.between(1, 7),
    _ => (rng.between(1, 2), rng.below(run_together.size), ["", "", ", Fl 2"][rng.below(3)]),
  )
  lines = picks.map(((house, street, door)) => "{house} {run_together[street].0}{door}")
  written = Listing.read(lines.join("\n"))
  corrections = Corrections
    .of(written.doors(), door => (copy door.building.street, "Oak St"))
    .filter((misspelled, _) => misspelled != "Oak St")

  var expected = List<Text>()
  for at, (house, street, door) in picks {
    merged = picks.filter(it => it.0 == house and it.2 == door).map(it => it.1)
    if merged.any(it => it != street) and merged.any(it => run_together[it].1 != "") {
      expected.push(lines[at])
    }
  }

  warnings = problems.in_addresses(
    written.corrected(corrections),
    merged: merges.in_listing(written, corrections),
  )
  expect (lines, warnings.map(it => it.line.text)) == (lines, expected)
}
