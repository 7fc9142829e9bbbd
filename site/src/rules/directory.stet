// The streets and buildings that the addresses name. An exclusion is looked up here when its own
// words don't show where its street ends.
import unicode
import ./address
import ./door { Building }
import ./street_name { plain_words }

// Each street is kept with its key.
pub type Directory { streets: Map<Text, Text>, buildings: Set<Building> }

pub fn Directory.new(buildings: [Building]) -> Directory {
  streets = Set.of(buildings.map(building => copy building.street)).keys()
  Directory {
    streets: Map.of(streets, street => (copy street, key_of(plain_words(street)))),
    buildings: Set.of(buildings),
  }
}

pub fn Directory.has_street(self, street: Str) -> Bool { @streets.has(street) }

// Returns each street whose whole name these words begin with.
pub fn Directory.streets_beginning(self, words: [Text]) -> List<Text> {
  text = key_of(words)
  var found = List<Text>()
  for street, key in @streets {
    if text.starts_with(key) { found.push(street) }
  }

  found
}

// Returns each building whose number and whole street this line's address begins with.
pub fn Directory.buildings_beginning(self, line: Str) -> List<Building> {
  opening = address.opening_of(line) else return []
  @streets_beginning(opening.rest)
    .map(street => opening.building_on(street))
    .filter(building => @buildings.has(building))
}

// Spells words with a space after each, and without the marks that may join a remark to a street.
fn key_of(words: [Text]) -> Text {
  var text = ""
  for char in words.join(" ").chars {
    text.push_char(if unicode.is_punctuation_or_symbol(char) { ' ' } else { char })
  }

  street_name.spell(plain_words(text)) + " "
}
