// Finds the lines that hold the sheets back. A walk that ignored one of them could leaflet a
// household that asked to be left alone, or cross a barrier.
import ./address
import ./line { Line }
import ./problems
import ./roll { Listing, Unread }
import ./street_list { StreetList }

pub table Source | label: Str {
  junctions      | "Junctions"
  exclusions     | "Do not leaflet"
}

pub data Hold { source: Source, line: Line, advice: Text }

spec fn has_line(holds: [Hold], line: Line) -> Bool {
  any hold in holds { hold.line == line }
}

// Returns the lines that have a bar and aren't used.
pub fn in_streets(list: StreetList) -> List<Hold> {
  claim every line: Line {
    is_unused = list.unread.has(line) or any it in list.overlapping { it.0 == line }
    has_line(result, line) == (is_unused and line.text.has('|'))
  }

  unread = list.unread.map(line => Hold {
    source: :junctions,
    line,
    advice: problems.advice_on_junction(line),
  })

  overlapping = list.overlapping.map(((line, block)) => Hold {
    source: :junctions,
    line,
    advice: "Its numbers overlap {block.label()}. Give a block the same numbers on every line",
  })

  (unread + overlapping).filter(hold => hold.line.text.has('|')).sorted_by(hold => hold.line.number)
}

// Returns the exclusions that have several addresses, or can't be read and have no clear building.
// One that repeats an unreadable address keeps that out, and isn't among them.
pub fn in_exclusions(listed: Listing, excluded: Listing) -> List<Hold> {
  claim every line: Line {
    has_line(result, line) == any unread in excluded.unread {
      unread.line == line
        and (unread.why == :several_addresses or every it in excluded.entries { it.line != line })
        and every it in listed.unread {
          address.wording(it.line.text) != address.wording(line.text)
        }
    }
  }

  wordings = Set.of(listed.unread.map(unread => address.wording(unread.line.text)))
  with_building = Set.of(excluded.entries.map(entry => entry.line))
  excluded.unread
    .filter(unread => unread.why == :several_addresses or not with_building.has(unread.line))
    .filter(unread => not wordings.has(address.wording(unread.line.text)))
    .map(unread => Hold { source: :exclusions, line: unread.line, advice: advice_on(unread) })
}

fn advice_on(unread: Unread) -> Text {
  example = "as in 12 Oak St (Mrs Lee, dog)"
  if unread.why is :several_addresses | :number_in_remark {
    "{unread.why.reason}, with any remark in brackets, {example}"
  } else {
    "{unread.why.reason}. Write one address to a line, {example}"
  }
}
