// The streets and buildings that the addresses name. An exclusion is looked up here when its own
// words don't show where its street ends, or whether it names a door.
import unicode
import ./address
import ./correction { Corrections }
import ./door { Building }
import ./listing { Listing }
import ./plain_text { plain_words }
import ./street_name

// Each street is kept with its key, under its misspelled names too. `written` has the buildings as
// the addresses spell them, and `buildings` has them once they're corrected, each with whether it's
// a plain house.
pub type Directory {
  streets: Map<Text, Key>,
  written: Set<Building>,
  written_streets: Set<Text>,
  buildings: Map<Building, Bool>,
  corrections: Corrections,
}

pub fn Directory.new(addresses: Listing, corrections: Corrections) -> Directory {
  written = addresses.buildings()
  buildings = corrected_buildings(addresses, corrections)
  listed = Set.of(buildings.map((building, _) => copy building.street))
  misspelled = corrections.filter((_, chosen) => listed.has(chosen))
  Directory {
    streets: Map.of(listed.keys() + misspelled.keys(), street => (copy street, Key(street))),
    written: Set.of(written),
    written_streets: Set.of(written.map(building => copy building.street)),
    buildings,
    corrections,
  }
}

// A plain house has a door that was read, and no apartment in any spelling, not even an unclear
// one.
fn corrected_buildings(addresses: Listing, corrections: Corrections) -> Map<Building, Bool> {
  var is_plain = Map<Building, Bool>()
  for entry in addresses.entries {
    building = correction.of_building(corrections, entry.door.building)
    edit is_house = is_plain.get_or_insert(building, true)
    if not entry.door.parts.is_empty() { is_house = false }
  }

  for unread in addresses.unread {
    building = correction.of_building(corrections, unread.building else continue)
    if unread.why.is_about_unit() or not is_plain.has(building) { is_plain[building] = false }
  }

  is_plain
}

pub fn Directory.is_plain_house(self, building: Building) -> Bool {
  @buildings.get(correction.of_building(@corrections, building)) == true
}

pub fn Directory.has_street(self, street: Str) -> Bool { @streets.has(street) }

// Whether an exclusion of this building means just that. A street that's only listed through a
// correction isn't enough, or "14 Oak St" would stop keeping out the "14 Oak" that it may mean.
pub fn Directory.is_sure_of(self, building: Building) -> Bool {
  @written_streets.has(building.street)
    or @buildings.has(correction.of_building(@corrections, building))
}

// Returns each street whose whole name these words begin with.
pub fn Directory.streets_beginning(self, words: [Text]) -> List<Text> {
  bare = without_marks(words)
  text = "{street_name.shortened(bare)} "
  var found = List<Text>()
  for street, key in @streets {
    // How a word is spelled depends on where its street ends.
    if text.starts_with(key.short) and street_name.spell(bare[..key.size]) == key.spelled {
      found.push(street)
    }
  }

  found
}

// Returns each building whose number and whole street this line's address begins with, corrected.
pub fn Directory.buildings_beginning(self, line: Str) -> List<Building> {
  opening = address.opening_of(line) else return []
  var found = Set<Building>()
  for street in @streets_beginning(opening.rest) {
    building = opening.building_on(street)
    meant = correction.of_building(@corrections, building)

    // A correction is for a whole name, so one for Oak says nothing of "12 Oak Ave".
    is_other_street = @corrections.has(street) and has_type_after(street, opening.rest)
    if @written.has(building) or (@buildings.has(meant) and not is_other_street) {
      found.add(meant)
    }
  }

  found.keys()
}

// The words begin with the street.
fn has_type_after(street: Str, words: [Text]) -> Bool {
  without_marks(words).get(Key(street).size) is some(next) and street_name.is_street_type(next)
}

// A street's name without its marks, and how many words that has. `short` has a space after each.
data Key { short: Text, spelled: Text, size: Size }

fn Key.new(street: Str) -> Key {
  bare = without_marks(plain_words(street))
  Key { short: "{street_name.shortened(bare)} ", spelled: street_name.spell(bare), size: bare.size }
}

// Leaves out the marks that may join a remark to a street.
fn without_marks(words: [Text]) -> List<Text> {
  var text = ""
  for char in words.join(" ").chars {
    text.push_char(if unicode.is_punctuation_or_symbol(char) { ' ' } else { char })
  }

  plain_words(text)
}
