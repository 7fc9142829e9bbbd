// Starts from several doors, and writes them on one line. The page may refuse such a line, but if
// it reads it, it has to get just those doors back.
import ./address

type First = Int where 1 <= it <= 120
type Extra = Int where 0 <= it <= 3

// One apartment, or a run of them.
data Run { first: First, extra: Extra }

fn Run.text(self) -> Text {
  if @extra == 0 { "{@first}" } else { "{@first}-{@first + @extra}" }
}

fn Run.labels(self) -> List<Text> {
  List.filled_by(@extra + 1, step => "12 Oak St #{@first + step}")
}

// What goes before and after each item of a list but the first.
table Link  | before: Str | after: Str {
  space     | " "         | ""
  comma     | ", "        | ""
  semicolon | "; "        | ""
  tab       | "\t"        | ""
}

fn Link.add(self, item: Str) -> Text { "{@before}{item}{@after}" }

fn is_misread(line: Str, meant: [Text]) -> Bool {
  doors = address.read(line) catch _ { return false }
  doors.map(door => door.label()) != meant
}

test "a list of apartments is read whole or refused" (first: Run, second: Run, third: Run?) {
  others = if third is some(run) { [second, run].list() } else { [second].list() }
  meant = first.labels() + others.flat_map(run => run.labels())
  lines = Link.all.map(
    link => "12 Oak St Apts {first.text()}" + others.map(run => link.add(run.text())).join("")
  )
  expect lines.filter(line => is_misread(line, meant)) == []
}

test "a range by itself is read whole, however it's spaced" (first: First, extra: Extra) {
  line = "12 Oak St Apts {first}{each("-", "- ", " -")}{first + extra}"
  expect address.read(line).map(door => door.label()) == Run { first, extra }.labels()
}
