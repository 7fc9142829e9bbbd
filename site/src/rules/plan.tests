import ./balance { propose }
import ./effort { Pace }
import ./listing { Listing }
import ./street_list { StreetList }
import ./survey { Survey }
import ./growth

fn plan_of(streets: Str, addresses: Str, territories: [List<BlockId>]) -> Plan {
  town = Town(StreetList.read(streets))
  Plan(town, Listing.read(addresses.replace("; ", "\n")).doors(), territories)
}

fn labels(doors: [Door]) -> Text { doors.map(door => door.label()).join("; ") }

test "a packet goes up the odd side and down the even, with each building's apartments in order" {
  plan =
    plan_of("0 Oak", "2 Oak; 11 Oak; 8 Oak #10; 3A Oak; 8A Oak; 3 Oak; 8 Oak #9; 10 Oak", [[0]])
  expect labels(plan.packets[0].doors())
    == "3 Oak; 3A Oak; 11 Oak; 10 Oak; 8A Oak; 8 Oak #9; 8 Oak #10; 2 Oak"
}

test "doors across a barrier or on an unknown street are unplaced, whatever is proposed" {
  plan = plan_of("0 Oak | 100 Oak", "1 Oak; 101 Oak; 1 Elm", [[0, 1]])
  expect labels(plan.packets[0].doors()) == "1 Oak"
  expect labels(plan.unplaced) == "101 Oak; 1 Elm"
}

test "a block that's proposed twice goes to the first packet, and is no way through for the second" {
  plan = plan_of("0 Oak, 100 Oak\n100 Oak, 200 Oak", "1 Oak; 101 Oak; 201 Oak", [[1], [0, 1, 2]])
  expect plan.packets.map(packet => packet.blocks) == [[1], [0]]
  expect labels(plan.unplaced) == "201 Oak"
}

// A generated town has twelve blocks to choose from, so that its junctions often share them.
type Pick = Int where 0 <= it < 12
type Crew = Int where 1 <= it <= 4

data Meeting { near: [Pick; 2], third: Pick?, across: Pick? }

fn named(pick: Pick, house: Int = 0) -> Text {
  "{pick % 4 * 100 + house} {["Oak", "Elm", "Ash"][pick / 4]}"
}

fn street_line(meeting: Meeting) -> Text {
  var line = meeting.near.map(pick => named(pick)).join(", ")
  if meeting.third is some(pick) { line.add(", {named(pick)}") }
  if meeting.across is some(pick) { line.add(" | {named(pick)}") }
  line
}

// The claims place the doors of the territories that are proposed. This tests the proposals.
test "a door is only unplaced for want of a block or a volunteer" (
  meetings: List<Meeting>,
  homes: List<(Pick, Pick)>,
  volunteers: Crew,
) {
  town = Town(StreetList.read(meetings.map(street_line).join("\n")))
  doors = Listing.read(homes.map(((pick, house)) => named(pick, house)).join("\n")).doors()
  survey = Survey(town, doors, Pace {})
  plan = Plan(town, doors, propose(survey, volunteers, 0, rounds: 10))

  blocks = plan.packets.flat_map(packet => packet.blocks)
  expect Set.of(blocks).size == blocks.size
  expect plan.packets.size == min(volunteers, survey.doors.count(on_block => on_block.size > 0))
  for packet in plan.packets {
    expect packet.legs.size == 2 * packet.blocks.size and packet.doors().size > 0
    expect Set.of(packet.legs.map(leg => leg.step)).size == packet.legs.size
  }

  if growth.districts(survey).size <= volunteers {
    expect plan.unplaced == doors.filter(door => town.block_of(door.building) is none)
  }
}

test "a block that's entered at its middle is left by both ends" {
  streets = "100 Elm, 0 Oak, 200 Elm\n100 Oak, 200 Elm\n0 Elm, 200 Elm"
  plan = plan_of(streets, "0 Oak; 0 Elm", [[1, 2, 4]])
  expect plan.packets[0].legs.size == 6 and plan.unplaced.is_empty()
}
