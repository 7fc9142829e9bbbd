// Finds the lines that hold the sheets back. A walk that ignored one of them could leaflet a
// household that asked to be left alone, or cross a barrier.
import ./address
import ./exclusions { Exclusions, Fault }
import ./line { Line }
import ./listing { Listing }
import ./problems
import ./street_list { StreetList }

pub table Source | label: Str {
  junctions      | "Junctions"
  exclusions     | "Do not leaflet"
}

pub data Hold { source: Source, line: Line, advice: Text }

spec fn has_line(holds: [Hold], line: Line) -> Bool {
  any hold in holds { hold.line == line }
}

// Returns the lines that have a bar and aren't used.
pub fn in_streets(list: StreetList) -> List<Hold> {
  claim every line: Line {
    is_unused = list.unread.has(line) or any it in list.overlapping { it.0 == line }
    has_line(result, line) == (is_unused and line.text.has('|'))
  }

  unread = list.unread.map(line => Hold {
    source: :junctions,
    line,
    advice: problems.advice_on_junction(line),
  })

  overlapping = list.overlapping.map(((line, block)) => Hold {
    source: :junctions,
    line,
    advice: "Its numbers overlap {block.label()}. Give a block the same numbers on every line",
  })

  (unread + overlapping).filter(hold => hold.line.text.has('|')).sorted_by(hold => hold.line.number)
}

// Returns the exclusions that have several addresses, or can't be read and have no clear building.
// One that repeats an unreadable address keeps that out, and isn't among them.
pub fn in_exclusions(listed: Listing, excluded: Exclusions) -> List<Hold> {
  claim every line: Line {
    has_line(result, line) == any it in excluded.lines {
      it.line == line
        and it.fault is some(fault)
        and (fault == :second_address or it.doors.is_empty())
        and every unread in listed.unread {
          address.wording(unread.line.text) != address.wording(line.text)
        }
    }
  }

  wordings = Set.of(listed.unread.map(unread => address.wording(unread.line.text)))
  excluded.lines
    .filter(it => it.fault == :second_address or it.doors.is_empty())
    .filter(it => not wordings.has(address.wording(it.line.text)))
    .filter_map(it => Hold { source: :exclusions, line: it.line, advice: advice_on(try it.fault) })
}

fn advice_on(fault: Fault) -> Text {
  example = "as in 12 Oak St (Mrs Lee, dog)"
  if fault is :second_address | :unreadable(:several_addresses) {
    "{fault.reason()}, with any remark in brackets, {example}"
  } else {
    "{fault.reason()}. Write one address to a line, {example}"
  }
}
