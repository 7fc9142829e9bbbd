import ./roll { Listing }
import ./street_list { StreetList }

fn corrections_of(pairs: [(Text, Text)]) -> Corrections { Map.of(pairs, pair => pair) }

fn labels(addresses: Str, corrections: Corrections) -> List<Text> {
  Listing.read(addresses).corrected(corrections).doors().map(door => door.label())
}

test "a correction is for one whole street name, however that's written" {
  corrections = corrections_of([("Oka St", "Oak St"), ("Oak", "Oak St")])
  expect labels("14A Oka St\n16 OKA STREET, Apt 3\n113 oka st.\n1 oak", corrections)
    == ["14A Oak St", "16 Oak St #3", "113 Oak St", "1 Oak St"]
  expect labels("16 Oka Ave\n1 N Oka St\n2 Oka St N\n3 Oak Ave", corrections)
    == ["16 Oka Ave", "1 N Oka St", "2 Oka St N", "3 Oak Ave"]
}

test "a line that can't be read stays as it was written" {
  listing = Listing.read("12-14 Oka St\n16 Oka St Apts A-F")
    .corrected(corrections_of([("Oka St", "Oak St")]))
  expect listing.entries == []
  expect listing.unread.map(it => (it.line.text, it.why))
    == [("12-14 Oka St", :unclear_number), ("16 Oka St Apts A-F", :unclear_unit)]
}

test "a correction is in use just while the junctions lack one street and have the other" {
  saved = corrections_of([("Oka St", "Oak St"), ("Oak St", "Elm Ave")])
  (streets, expected) = each(
    ("0 Oak St, 0 Elm Ave", "1 Oak St, 2 Oak St"),
    ("0 Oak St, 0 Oka St", "1 Oka St, 2 Oak St"),
    ("0 Elm Ave", "1 Oka St, 2 Elm Ave"),
    ("", "1 Oka St, 2 Oak St"),
  )
  corrections = in_use(saved, StreetList.read(streets).blocks)
  expect labels("1 Oka St\n2 Oak St", corrections).join(", ") == expected
}
