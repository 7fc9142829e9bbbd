import ./effort { Pace }
import ./roll { Listing }
import ./street_list { StreetList }
import ./survey { Survey }
import ./town { Town }

pub fn survey_of(streets: Str, addresses: Str) -> Survey {
  Survey(Town(StreetList.read(streets)), Listing.read(addresses).doors(), Pace {})
}

// The junctions of a straight street, whose blocks are numbered 0, 100, 200 and so on.
pub fn straight_street(street: Str, blocks: Size) -> Text {
  List.filled_by(blocks - 1, at => "{100 * at} {street}, {100 * (at + 1)} {street}\n").join("")
}

// The addresses of such a street, with this many houses on each block.
pub fn houses(street: Str, counts: [Size]) -> Text {
  var text = ""
  for block, count in counts {
    for house in 0..count { text.add("{100 * block + house} {street}\n") }
  }

  text
}
