// Starts from several doors, and writes them on one line. The page may refuse such a line, but if
// it reads it, it has to get just those doors back.
import ./address

type First = Int where 1 <= it <= 120
type Extra = Int where 0 <= it <= 3

// One apartment, or a run of them.
data Run { first: First, extra: Extra }

fn Run.text(self) -> Text {
  if @extra == 0 { "{@first}" } else { "{@first}-{@first + @extra}" }
}

fn Run.labels(self) -> List<Text> {
  List.filled_by(@extra + 1, step => "12 Oak St #{@first + step}")
}

// What goes before and after each item of a list but the first.
table Link         | before: Str   | after: Str {
  space            | " "           | ""
  comma            | ", "          | ""
  semicolon        | "; "          | ""
  tab              | "\t"          | ""
  word             | " and "       | ""
  comma_word       | ", and "      | ""
  also             | ", also "     | ""
  and_also         | ", and also " | ""
  plus             | ", plus "     | ""
  ampersand        | "&"           | ""
  spaced_ampersand | " & "         | ""
  comma_ampersand  | ", & "        | ""
  plus_sign        | "+"           | ""
  brackets         | " (and "      | ")"
  dash             | " - also "    | ""
}

fn Link.add(self, item: Str) -> Text { "{@before}{item}{@after}" }

// A line that runs on into its street's name is on no block, so it's shown whole as unplaced.
fn is_misread(line: Str, meant: [Text]) -> Bool {
  doors = address.read(line) catch _ { return false }
  doors.any(door => door.building.street is "Oak St" | "Broadway" | "Elm Ave")
    and doors.map(door => door.label()) != meant
}

test "a list of apartments is read whole or refused" (first: Run, second: Run, third: Run?) {
  others = if third is some(run) { [second, run].list() } else { [second].list() }
  meant = first.labels() + others.flat_map(run => run.labels())
  lines = Link.all.map(
    link => "12 Oak St Apts {first.text()}" + others.map(run => link.add(run.text())).join("")
  )
  expect lines.filter(line => is_misread(line, meant)) == []
}

// Two doors of one kind as each is written after the street, and as the page shows them.
table Pair   | first: Str   | second: Str  | shown_first: Str | shown_second: Str {
  numbers    | "Apt 3"      | "4"          | "3"              | "4"
  apartments | "Apt 3"      | "Apt 4B"     | "3"              | "4B"
  floors     | "Fl 2"       | "3rd floor"  | "Floor 2"        | "Floor 3"
  lots       | "Lot 2"      | "Lot 3"      | "Lot 2"          | "Lot 3"
  ends       | "Front"      | "Rear"       | "Front"          | "Rear"
  units      | "Front Unit" | "Rear Unit"  | "Front"          | "Rear"
  levels     | "Upper"      | "Downstairs" | "Upper"          | "Lower"
}

test "two doors of a building are both read or refused" {
  (pair, start) = (each(Pair.all), each("12 Oak St ", "12 Oak St, "))
  meant: List<Text> = ["12 Oak St #{pair.shown_first}", "12 Oak St #{pair.shown_second}"]
  lines = Link.all.map(link => "{start}{pair.first}{link.add(pair.second)}")
  expect lines.filter(line => is_misread(line, meant)) == []
}

test "two houses are both read or refused" {
  (street, second) = (each("Oak St", "Broadway"), each("14 STREET", "14A STREET", "9 Elm Ave"))
  meant: List<Text> = ["12 {street}", second.replace("STREET", street)]
  lines = Link.all.map(link => "{meant[0]}{link.add(meant[1])}")
  expect lines.filter(line => is_misread(line, meant)) == []
}

test "a range by itself is read whole, however it's spaced" (first: First, extra: Extra) {
  line = "12 Oak St Apts {first}{each("-", "- ", " -")}{first + extra}"
  expect address.read(line).map(door => door.label()) == Run { first, extra }.labels()
}
