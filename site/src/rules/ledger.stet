// Says how each pasted line was read, and what became of it.
import fields
import ./door { Door, unit_of }
import ./listing { Entry, Listing, Unread }
import ./plan { Plan }

pub data Row {
  id: Text,
  line: Int,
  pasted: Text,
  house: Text = "",
  street: Text = "",
  unit: Text = "",
  outcome: Text,
}

pub Row is fields.Fields

// `unplaced` has the unreadable lines that no exclusion matched.
pub fn rows(listed: Listing, plan: Plan, unplaced: [Unread]) -> List<Row> {
  places = whereabouts(plan)
  var all = List<Row>(), seen = Set<Door>()
  for entry in listed.entries {
    place = places.get(entry.door)
    is_repeat = place is not none and seen.has(entry.door)
    all.push(row_of(entry, if is_repeat { "Duplicate" } else { place else "Excluded" }))
    seen.add(entry.door)
  }

  unplaced_lines = Set.of(unplaced.map(unread => unread.line.number))
  for unread in listed.unread {
    line = unread.line
    outcome = if unplaced_lines.has(line.number) { "Unplaced" } else { "Excluded" }
    all.push(Row { id: "{line.number}", line: line.number, pasted: line.text, outcome })
  }

  all.sorted_by(row => row.line)
}

fn row_of(entry: Entry, outcome: Str) -> Row {
  Row {
    id: "{entry.line.number} {unit_of(entry.door.parts)}",
    line: entry.line.number,
    pasted: entry.line.text,
    house: entry.door.building.house(),
    street: entry.door.building.street,
    unit: unit_of(entry.door.parts),
    outcome,
  }
}

fn whereabouts(plan: Plan) -> Map<Door, Text> {
  var places = Map<Door, Text>()
  for door in plan.unplaced { places[door] = "Unplaced" }
  for index, packet in plan.packets {
    for door in packet.doors() { places[door] = "Packet {index + 1}" }
  }

  places
}
