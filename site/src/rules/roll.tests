fn eligible_labels(listed: Str, excluded: Str) -> List<Text> {
  eligible(Listing.read(listed).doors(), Listing.read_exclusions(excluded).doors())
    .map(door => door.label())
}

test "each line is read or set aside, under its own number" {
  listing = Listing.read("1 Oak St\r\n\r\nthe mill\r\n3 Oak St Apts 1-2")
  expect listing.entries.map(entry => entry.line.number) == [1, 4, 4]
  expect listing.unread == [Unread { line: Line { number: 3, text: "the mill" }, why: :no_address }]
}

test "a door that's listed twice is eligible once" {
  expect eligible_labels("1 Oak St\n3 Oak St\n1 OAK STREET", "") == ["1 Oak St", "3 Oak St"]
}

test "excluding a building excludes its apartments, but not the house next door" {
  expect eligible_labels("1 Oak St Apts 1-3\n1A Oak St", "1 oak street") == ["1A Oak St"]
}

test "excluding an apartment leaves its neighbors" {
  expect eligible_labels("1 Oak St Apts 1-3", "2/1 Oak St") == ["1 Oak St #1", "1 Oak St #3"]
}

test "an exclusion that matches nothing is noticed, once" {
  listed = Listing.read("1 Oak St Apts 1-3\n5 Oak St")
  excluded = Listing.read_exclusions("1 Oak St\n5 Oka St\n1 Oak St Apts 3-9\n5 Oak St Apts 1-2")
  expect idle_exclusions(listed, excluded).map(line => line.number) == [2, 4]
}

test "an unreadable address can be excluded in the same words" {
  unread = Listing.read("The Mill\nThe Forge").unread_except(Listing.read_exclusions("the  mill"))
  expect unread.map(it => it.line.text) == ["The Forge"]
}

test "an unclear apartment is excluded with its building" {
  unread = Listing.read("1 Oak St Apts A-F\n3 Oak St Apts A-F")
    .unread_except(Listing.read_exclusions("1 Oak St"))
  expect unread.map(it => it.line.number) == [2]
}

test "an exclusion with an unknown word keeps its building out, and isn't idle" {
  expect eligible_labels("1 Oak St Apts 1-3\n3 Oak St", "1 Oak St, Berth 4") == ["3 Oak St"]

  listed = Listing.read("1 Oak St, Berth 5")
  excluded = Listing.read_exclusions("1 Oak St, Berth 4")
  expect listed.unread_except(excluded) == []
  expect excluded.unread == [] and idle_exclusions(listed, excluded) == []
}

test "an unreadable address is excluded though its apartment is written another way" {
  listed = Listing.read("12-14 Oak St, Apt3\n12-14 Oak St, Apt4")
  unread = listed.unread_except(Listing.read_exclusions("12-14 Oak St Apt 3"))
  expect unread.map(it => it.line.text) == ["12-14 Oak St, Apt4"]
}

test "an apartment is excluded though a floor or a building with no number comes before it" {
  listed = "1 Oak St {each("Upper Floor", "Rear Building", "Rear Lot")} {each("Apt 3", "Unit3")}"
  expect eligible_labels(listed, "1 Oak St Apt 3") == []
}
