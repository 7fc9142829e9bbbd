// Finds the lines of each list that the organizer should look at.
import ./roll { Line, Listing }
import ./street_list { StreetList }
import ./survey { Survey }
import ./town { Town }

pub data Problem { line: Line, message: Text }

pub fn in_addresses(listed: Listing) -> List<Problem> {
  listed.unread.map(unread => Problem { line: unread.line, message: unread.why.reason })
}

pub fn in_exclusions(listed: Listing, excluded: Listing) -> List<Problem> {
  idle = roll.idle_exclusions(listed, excluded)
    .map(line => Problem { line, message: "Matches no address, so it keeps nothing out" })
  by_line(in_addresses(excluded) + idle)
}

pub fn in_streets(list: StreetList, survey: Survey) -> List<Problem> {
  unread = list.unread.map(line => Problem {
    line,
    message: "Not used. Write each block as 300 Oak St or 1-48 Oak St, with commas between",
  })

  overlapping = list.overlapping.map(((line, block)) => Problem {
    line,
    message: "Not used, since its numbers overlap {block.label()}",
  })

  overruled = survey.town.overruled.map(((line, why)) => Problem {
    line,
    message: "Closed, since {why.reason}",
  })

  by_line(unread + overlapping + overruled + idle_barriers(survey))
}

// A barrier beside a block that has no doors and meets nothing has probably misspelled that block.
fn idle_barriers(survey: Survey) -> List<Problem> {
  town = survey.town
  town.junctions.filter(junction => junction.has_barrier()).filter_map(junction => {
    stray = try junction.blocks()
      .first_where(block => not survey.has_doors(block) and is_named_once(town, block))
    Problem {
      line: junction.line,
      message: "Nothing else mentions {town.blocks[stray].label()}. Check its spelling",
    }
  })
}

fn is_named_once(town: Town, block: Size) -> Bool {
  town.junctions.count(junction => junction.has(block)) == 1
}

fn by_line(problems: [Problem]) -> List<Problem> {
  problems.sorted_by(problem => problem.line.number)
}
