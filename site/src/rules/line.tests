import ./exclusions { Exclusions }
import ./listing { Listing }
import ./street_list { StreetList }

table Ending | text: Str | breaks: Size {
  unix       | "\n"      | 1
  windows    | "\r\n"    | 1
  macintosh  | "\r"      | 1
  doubled    | "\r\r\n"  | 2
  reversed   | "\n\r"    | 2
}

test "all three lists have each line under the number that a box gives it" (endings: List<Ending>) {
  var text = "", lines = List<Line>(), number: Size = 1
  for at, ending in endings {
    lines.push(Line { number, text: "{100 * at} Oak St" })
    text.add("{100 * at} Oak St{ending.text}")
    number += ending.breaks
  }

  listed = Listing.read(text)
  expect listed.entries.map(entry => entry.line) == lines
  expect Exclusions.read(text, listed).lines.filter(it => it.doors.size == 1).map(it => it.line)
    == lines
  expect StreetList.read(text).junctions.map(junction => junction.line) == lines
}
