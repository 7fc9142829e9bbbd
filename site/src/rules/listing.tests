test "each line is read or set aside, under its own number" {
  listing = Listing.read("1 Oak St\r\n\r\nthe mill\r\n3 Oak St Apts 1-2")
  expect listing.entries.map(entry => entry.line.number) == [1, 4, 4]
  expect listing.unread == [Unread { line: Line { number: 3, text: "the mill" }, why: :no_address }]
}
