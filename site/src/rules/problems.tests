import ./helpers { survey_of }
import ./made_up

type Number = Int where 1 <= it <= 9999

// Names that the page can't read, though it knows a word in some. NUMBER stands for the number.
const door_names: List<Text> = [
  "Berth NUMBER", "Berth NUMBERB", "BerthNUMBERB", "Boat Slip NUMBER", "Sunny Acres Spc NUMBER",
  "Oak Towers #NUMBER", "Lot NUMBER Fairhaven", "NUMBERB", "B-NUMBER", "Cabin LETTER",
]

const places: List<Text> = [
  "12 Oak St, DOOR", "12 Oak St, DOOR, Miami, FL 33101", "12 Oak St, Fairhaven, DOOR",
  "DOOR, 12 Oak St", "12 Oak St Bldg 2, DOOR", "12\tOak St\tAnn Lee\tDOOR",
]

fn warned_lines(lines: [Text]) -> List<Size> {
  in_addresses(Listing.read(lines.join("\n"))).map(problem => problem.line.number)
}

test "two doors never become one without a warning, whatever they're called" (
  first: Number,
  second: Number,
) {
  if first == second { return }
  for name in door_names {
    for place in places {
      lines = [(first, "A"), (second, "B")].map(
        ((number, letter)) => place.replace(
          "DOOR",
          name.replace("NUMBER", "{number}").replace("LETTER", letter),
        )
      )
      are_one = Listing.read(lines.join("\n")).doors() is [one, other] and one == other
      if are_one { expect (lines, warned_lines(lines).has(2)) == (lines, true) }
    }
  }
}

test "one door that's listed with several towns, postcodes, names and notes gets no warning" {
  lines: List<Text> = [
    "12 Oak St",
    "12 Oak St, Carlton 3053",
    "12 Oak St, Carlton, 3053",
    "12 Oak St, Miami, FL 33101",
    "12 Oak St, Fairhaven, 02719-2800",
    "Ann B Lee, 12 Oak St, 555-0123",
    "12 Oak St (2 dogs)",
    "Bob C Lee, 12 Oak St, 555-0199",
    "12 Oak St - gate 4",
    "14 Oak St, Romford, RM1 1AA",
    "14 Oak St, Romford RM1 1AA",
    "16 Oak St, Apts 1-3, Ward 4",
    "16 Oak St, Apt 2, Ward 4",
  ]
  expect warned_lines(lines) == []
}

// Returns each walk of three blocks that begins on one side of this line and ends on another.
fn short_crossings(town: Town, sides: [List<Size>]) -> List<List<Size>> {
  var walks = List<List<Size>>()
  for at, side in sides {
    beyond = (sides[..at] + sides[at + 1..]).flatten()
    for start in side {
      for middle in town.neighbors[start] {
        for end in town.neighbors[middle] {
          if end != start and beyond.has(end) { walks.push([start, middle, end]) }
        }
      }
    }
  }

  walks
}

test "a barrier is warned of once, just if one block leads round it, in any town" (seed: u32) {
  streets = made_up.streets(seed)
  survey = survey_of(streets, "")
  warnings =
    in_streets(StreetList.read(streets), survey).filter(it => it.message.contains("get round"))
  for junction in survey.town.junctions {
    walks = short_crossings(survey.town, junction.sides)
    given = warnings.filter(it => it.line == junction.line)
    expect given.size == min(walks.size, 1)
    for warning in given {
      expect walks.any(
        walk => walk.all(block => warning.message.contains(" {survey.town.blocks[block].label()}"))
      )
    }
  }
}
