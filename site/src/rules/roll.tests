fn eligible_labels(listed: Str, excluded: Str) -> List<Text> {
  addresses = Listing.read(listed)
  eligible(addresses.doors(), Exclusions.read(excluded, addresses).doors())
    .map(door => door.label())
}

fn unread_lines(listed: Str, excluded: Str) -> List<Text> {
  addresses = Listing.read(listed)
  unread_except(addresses, Exclusions.read(excluded, addresses)).map(it => it.line.text)
}

test "a door that's listed twice is eligible once" {
  expect eligible_labels("1 Oak St\n3 Oak St\n1 OAK STREET", "") == ["1 Oak St", "3 Oak St"]
}

test "excluding a building excludes its apartments, but not the house next door" {
  expect eligible_labels("1 Oak St Apts 1-3\n1A Oak St", "1 oak street") == ["1A Oak St"]
}

test "excluding an apartment leaves its neighbors" {
  expect eligible_labels("1 Oak St Apts 1-3", "2/1 Oak St") == ["1 Oak St #1", "1 Oak St #3"]
}

test "an excluded apartment keeps out a plain house, unless its building has apartments listed" {
  asked = "1 Oak St {each("Apt 3", "Apts 3-4", "(2026)", "- 2026")}"
  expect eligible_labels("1 Oak St\n1A Oak St", asked) == ["1A Oak St"]
  expect eligible_labels("1 Oak St\n1 Oak St Apt 2", asked) == ["1 Oak St", "1 Oak St #2"]
  expect eligible_labels("1 Oak St\n1 Oak St Apts A-F", asked) == ["1 Oak St"]
}

test "a line that's refused for another reason makes no house, and takes none away" {
  refused = "1 Oak St, and 3 Oak St"
  expect eligible_labels("1 Oak St\n{refused}", "1 Oak St Apt 3") == []
  expect Exclusions.read("1 Oak St Apt 3", Listing.read(refused)).lines[0].fault is none
}

test "a year in brackets is still a door where apartments are listed" {
  expect eligible_labels("1 Oak St Apts 2025-2026", "1 Oak St (2026)") == ["1 Oak St #2025"]
}

test "an exclusion that matches nothing is noticed, once" {
  listed = Listing.read("1 Oak St Apts 1-3\n5 Oak St Apt 3")
  excluded = Exclusions.read("1 Oak St\n5 Oka St\n1 Oak St Apts 3-9\n5 Oak St Apts 1-2", listed)
  expect idle_exclusions(listed, excluded).map(line => line.number) == [2, 4]
}

test "an unreadable address can be excluded in the same words" {
  expect unread_lines("The Mill\nThe Forge", "the  mill") == ["The Forge"]
}

test "an unclear apartment is excluded with its building" {
  expect unread_lines("1 Oak St Apts A-F\n3 Oak St Apts A-F", "1 Oak St") == ["3 Oak St Apts A-F"]
}

test "an exclusion with an unknown word keeps its building out, and isn't idle" {
  expect eligible_labels("1 Oak St Apts 1-3\n3 Oak St", "1 Oak St, Berth 4") == ["3 Oak St"]

  listed = Listing.read("1 Oak St, Berth 5")
  excluded = Exclusions.read("1 Oak St, Berth 4", listed)
  expect unread_except(listed, excluded) == []
  expect excluded.lines[0].fault is none and idle_exclusions(listed, excluded) == []
}

test "an unreadable address is excluded though its apartment is written another way" {
  expect unread_lines("12-14 Oak St, Apt3\n12-14 Oak St, Apt4", "12-14 Oak St Apt 3")
    == ["12-14 Oak St, Apt4"]
}

test "an apartment is excluded though a floor or a building with no number comes before it" {
  listed = "1 Oak St {each("Upper Floor", "Rear Building", "Rear Lot")} {each("Apt 3", "Unit3")}"
  expect eligible_labels(listed, "1 Oak St Apt 3") == []
}

test "an exclusion that runs on keeps out every building that fits, and none on a shorter word" {
  listed = "1 Oak\n1 Oak St\n1 Oak St N Apt 2\n1 Oak St S\n3 Oak St"
  expect eligible_labels(listed, "1 Oak St north dog") == ["1 Oak St S", "3 Oak St"]
  expect eligible_labels("1 Oak St", "1 Oak Stone dog") == ["1 Oak St"]
  expect unread_lines("1 Oak St Apts A-F", "1 Oak St dog") == []
}

test "an exclusion on a street that's listed isn't taken for one that runs on" {
  other = each("3 Oak St N", "3 Oak St N Apts A-F", "3 Oak St N, 2 dogs")
  expect eligible_labels("1 Oak St\n{other}", "1 Oak St N").has("1 Oak St")
}
