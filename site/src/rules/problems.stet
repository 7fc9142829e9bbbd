// Finds the lines of each list that the organizer should look at.
import ./doubts { Doubt }
import ./exclusions { Exclusion, Exclusions }
import ./line { Line, first_of_each_line }
import ./listing { Listing }
import ./merges { Merge }
import ./roll
import ./street_list { StreetList }
import ./survey { Survey }
import ./town { Town }

const advice_on_door = "If that names a door, write it straight after the street, as in Apt 4"

pub data Problem { line: Line, message: Text }

// The doubtful lines come first, since the unreadable ones are on the unplaced list too.
pub fn in_addresses(listed: Listing, merged: [Merge] = []) -> List<Problem> {
  doubtful = doubts.in_listing(listed).map(doubt => of_doubt(doubt))
  first_of_each_line(by_line(merged.map(merge => of_merge(merge)) + doubtful), it => it.line.number)
    + listed.unread.map(unread => Problem { line: unread.line, message: unread.why.reason })
}

pub fn in_exclusions(listed: Listing, excluded: Exclusions) -> List<Problem> {
  idle = Set.of(roll.idle_exclusions(listed, excluded))
  excluded.lines.filter_map(exclusion => of_exclusion(exclusion, idle))
}

fn of_exclusion(exclusion: Exclusion, idle: Set<Line>) -> Problem? {
  Exclusion { line, doors, fault } = exclusion
  if fault is some(why) {
    buildings = doors.map(door => door.label()).join(" and ")
    meanwhile = if doors.is_empty() { "" } else { ". For now, this keeps out all of {buildings}" }
    return Problem { line, message: "{why.reason()}{meanwhile}" }
  }

  if idle.has(line) {
    return Problem { line, message: "Matches no address, so it keeps nothing out" }
  }

  // It does no harm for two exclusions to be taken for one, so each is doubted only by itself.
  of_doubt(try doubts.in_line(line, try doors.first()))
}

fn of_doubt(doubt: Doubt) -> Problem {
  reading = if doubt.same_as is some(number) {
    "Taken for the same door as line {number}"
  } else {
    "Read as {doubt.door.label()}"
  }

  Problem {
    line: doubt.line,
    message: "{reading}, since “{doubt.ignored}” is ignored. {advice_on_door}",
  }
}

fn of_merge(merge: Merge) -> Problem {
  Problem {
    line: merge.line,
    message: "Taken for the same door as line {merge.same_as}, since a correction drops "
      + "“{merge.dropped}”. {advice_on_door}",
  }
}

pub fn in_streets(list: StreetList, survey: Survey) -> List<Problem> {
  unread =
    list.unread.map(line => Problem { line, message: "Not used. {advice_on_junction(line)}" })

  overlapping = list.overlapping.map(((line, block)) => Problem {
    line,
    message: "Not used, since its numbers overlap {block.label()}",
  })

  overruled = survey.town.overruled.map(((line, why)) => Problem {
    line,
    message: "Closed, since {why.reason}",
  })

  by_line(unread + overlapping + overruled + skirted_barriers(survey.town) + idle_barriers(survey))
}

fn skirted_barriers(town: Town) -> List<Problem> {
  town.junctions.filter_map(junction => {
    way = try town.way_round(junction)
    (near, far, third) = (town.blocks[way.near], town.blocks[way.far], town.blocks[way.third])
    Problem {
      line: junction.line,
      message: "A walk can get round this barrier, since {near.label()} and {far.label()} "
        + "both meet {third.label()}. If that's all one corner, write it on one line",
    }
  })
}

pub fn advice_on_junction(line: Line) -> Text {
  advice = "Write each block as 300 Oak St or 1-48 Oak St, with commas between"
  if not line.text.has('|') { return advice }
  "{advice}. Put any remark first, as in Railway: 200 Oak St | 300 Oak St"
}

// A barrier beside a block that has no doors and meets nothing has probably misspelled that block.
fn idle_barriers(survey: Survey) -> List<Problem> {
  town = survey.town
  town.junctions.filter(junction => junction.has_barrier()).filter_map(junction => {
    stray = try junction.blocks()
      .first_where(block => not survey.has_doors(block) and is_named_once(town, block))
    Problem {
      line: junction.line,
      message: "Nothing else mentions {town.blocks[stray].label()}. Check its spelling",
    }
  })
}

fn is_named_once(town: Town, block: Size) -> Bool {
  town.junctions.count(junction => junction.has(block)) == 1
}

fn by_line(problems: [Problem]) -> List<Problem> {
  problems.sorted_by(problem => problem.line.number)
}
