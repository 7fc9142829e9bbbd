// The figures and lists that describe a plan to the organizer.
import extra/text_order
import ./block { BlockId }
import ./door { Door }
import ./effort { Tally }
import ./limit { WalkLimit, estimate, in_seconds }
import ./listing { Unread }
import ./plan { Packet, Plan }
import ./survey { Survey }
import ./town { Town }

// A packet at a glance. Its index counts from 0, and the number that people see from 1.
pub data Summary {
  key index: Size,
  volunteer: Size,
  streets: List<Text>,
  doors: Int,
  tally: Tally,
  seconds: Int,
  is_over: Bool,
}

pub fn Summary.number(self) -> Int { @index + 1 }

// `holders` has each packet's volunteer.
pub fn summaries(survey: Survey, plan: Plan, holders: [Size], limit: WalkLimit?) -> List<Summary> {
  // A packet is marked just if it's over the limit, by however little.
  claim result.size == plan.packets.size
  claim every at, summary in result {
    summary.index == at
      and summary.volunteer == holders[at]
      and summary.seconds == estimate(survey, plan.packets[at].blocks)
      and summary.is_over == (limit is some(minutes) and summary.seconds > minutes * 60)
  }

  List.filled_by(plan.packets.size, index => {
    packet = plan.packets[index]
    doors = packet.doors()
    seconds = survey.effort(packet.blocks)
    Summary {
      index,
      volunteer: holders[index],
      streets: streets_of(survey.town, packet),
      doors: doors.size,
      tally: Tally.from_doors(doors),
      seconds,
      is_over: limit is some(minutes) and seconds > in_seconds(minutes),
    }
  })
}

// One volunteer's packets, in the order of their numbers.
pub data Workload { key volunteer: Size, packets: List<Summary> }

pub fn workloads(all: [Summary], volunteers: Size) -> List<Workload> {
  // Each packet is listed under its own volunteer, and no other.
  claim result.size == volunteers
  claim every at, workload in result {
    workload.volunteer == at and every summary: Summary {
      workload.packets.count_of(summary)
        == if summary.volunteer == at { all.count_of(summary) } else { 0 }
    }
  }

  List.filled_by(volunteers, volunteer => Workload {
    volunteer,
    packets: all.filter(summary => summary.volunteer == volunteer),
  })
}

// A locked packet may have lost all its doors, and then it has no sheet.
pub fn Workload.walks(self) -> List<Summary> { @packets.filter(packet => packet.doors > 0) }

pub fn Workload.doors(self) -> Int { @packets.sum(packet => packet.doors) }

pub fn Workload.seconds(self) -> Int { @packets.sum(packet => packet.seconds) }

fn streets_of(town: Town, packet: Packet) -> List<Text> {
  var streets = List<Text>()
  for leg in packet.legs {
    street = town.blocks[leg.step.block].street
    if not streets.has(street) { streets.push(street) }
  }

  streets
}

pub fn owner_of(plan: Plan, block: BlockId) -> Size? {
  plan.packets.find_where(packet => packet.blocks.has(block))
}

pub data Unplaced { address: Text, reason: Text }

// Lists the doors that are in no packet, and then the lines that couldn't be read as doors.
pub fn unplaced(town: Town, plan: Plan, unread: [Unread]) -> List<Unplaced> {
  // The list has these addresses and no others.
  claim result.size == plan.unplaced.size + unread.size
  claim every door in plan.unplaced {
    any it in result { it.address == door.label() }
  }

  claim every at, it in result {
    if at < plan.unplaced.size {
      any door in plan.unplaced { it.address == door.label() }
    } else {
      it.address == unread[at - plan.unplaced.size].line.text
    }
  }

  var keyed =
    plan.unplaced.map(door => (text_order.sort_key("{door.building.street} {door.label()}"), door))
  keyed.sort_with((a, b) => a.0 < b.0)
  keyed.map(((_, door)) => Unplaced { address: door.label(), reason: why_unplaced(town, door) })
    + unread.map(it => Unplaced { address: it.line.text, reason: it.why.reason })
}

fn why_unplaced(town: Town, door: Door) -> Text {
  street = door.building.street
  if town.block_of(door.building) is not none {
    "Its block is cut off from every territory"
  } else if town.blocks.any(block => block.street == street) {
    "No block of {street} has this number"
  } else {
    "{street} isn't in the junctions"
  }
}
