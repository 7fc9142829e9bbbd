// Deals the doors into packets. The page's main promises are the claims on `Plan.new`, and they
// hold whatever territories are proposed, by the search or by hand.
import extra/text_order
import ./block { BlockId }
import ./door { Door, Side }
import ./territory { connected_part, is_connected }
import ./town { Town }
import ./walk { Step }

// One side of one block, with its doors in walking order.
pub data Leg { step: Step, doors: List<Door> }

// One volunteer's work.
pub data Packet { blocks: List<BlockId>, legs: List<Leg> }

pub type Plan { pub readonly packets: List<Packet>, pub readonly unplaced: List<Door> }

spec fn times_in(legs: [Leg], door: Door) -> Int { legs.sum(leg => leg.doors.count_of(door)) }

// If the part has one of a building's doors, it has all that are eligible.
spec fn has_whole_buildings(part: [Door], eligible: [Door]) -> Bool {
  every door in part {
    every other in eligible {
      if other.building == door.building { part.has(other) }
    }
  }
}

spec fn is_on(town: Town, step: Step, door: Door) -> Bool {
  block = town.blocks.get(step.block) else return false
  door.building.street == block.street
    and block.low <= door.building.number <= block.high
    and (door.building.number % 2 == 1) == (step.side == :odd)
}

spec fn is_in_walking_order(side: Side, doors: [Door]) -> Bool {
  every at in 1..doors.size {
    (previous, next) = (doors[at - 1].building.number, doors[at].building.number)
    if side == :odd { previous <= next } else { previous >= next }
  }
}

// The leg divides no building, and has only its own side's doors, in order.
spec fn is_sound(town: Town, leg: Leg, eligible: [Door]) -> Bool {
  has_whole_buildings(leg.doors, eligible)
    and is_in_walking_order(leg.step.side, leg.doors)
    and every door in leg.doors { is_on(town, leg.step, door) }
}

// The territory is connected, and each leg is a sound one that lies within it.
spec fn is_walkable(town: Town, packet: Packet, eligible: [Door]) -> Bool {
  is_connected(town, packet.blocks) and every leg in packet.legs {
    packet.blocks.has(leg.step.block) and is_sound(town, leg, eligible)
  }
}

pub fn Plan.new(town: Town, eligible: [Door], territories: [List<BlockId>]) -> Plan {
  // No door is lost, repeated or made up.
  claim every door: Door {
    result.packets.sum(packet => times_in(packet.legs, door)) + result.unplaced.count_of(door)
      == eligible.count_of(door)
  }

  claim every packet in result.packets { is_walkable(town, packet, eligible) }

  var packets = List<Packet>(), left: List<Door> = eligible
  for territory in territories {
    // A building's doors share a side of a block, so a leg takes all of them or leaves them all.
    invariant has_whole_buildings(left, eligible)

    blocks = connected_part(town, territory)
    legs = take_legs(town, walk.walk(town, blocks), edit left, eligible)
    packets.push(Packet { blocks, legs })
  }

  Plan { packets, unplaced: left }
}

fn take_legs(town: Town, steps: [Step], edit left: List<Door>, eligible: [Door]) -> List<Leg> {
  proved require has_whole_buildings(left, eligible)
  claim has_whole_buildings(left, eligible)
  claim every leg in result { steps.has(leg.step) and is_sound(town, leg, eligible) }
  claim every door: Door {
    times_in(result, door) + left.count_of(door) == (old left).count_of(door)
  }

  var legs = List<Leg>()
  for step in steps {
    invariant has_whole_buildings(left, eligible)
    invariant every leg in legs { steps.has(leg.step) and is_sound(town, leg, eligible) }

    legs.push(take_leg(town, step, edit left))
  }

  legs
}

// Moves the doors on one side of a block out of those that are left.
fn take_leg(town: Town, step: Step, edit left: List<Door>) -> Leg {
  claim result.step == step and is_in_walking_order(step.side, result.doors)
  claim every door: Door {
    result.doors.count_of(door) + left.count_of(door) == (old left).count_of(door)
  }

  claim every door: Door {
    result.doors.has(door) == ((old left).has(door) and is_on(town, step, door))
  }

  claim every door: Door {
    left.has(door) == ((old left).has(door) and not is_on(town, step, door))
  }

  block = town.blocks[step.block]
  doors = left.filter(door => block.holds(door.building) and door.building.side() == step.side)
  left.retain(door => not (block.holds(door.building) and door.building.side() == step.side))
  Leg { step, doors: in_walking_order(step.side, doors) }
}

// A building's apartments count upward, whichever way the street is walked.
fn in_walking_order(side: Side, take doors: List<Door>) -> List<Door> {
  claim is_permutation(result, old doors) and is_in_walking_order(side, result)

  doors.sort_by(door => text_order.sort_key(door.unit))
  doors.sort_with((a, b) => {
    (first, second) = if side == :odd { (a.building, b.building) } else { (b.building, a.building) }
    (first.number, first.suffix) < (second.number, second.suffix)
  })

  doors
}

pub fn Packet.doors(self) -> List<Door> { @legs.flat_map(leg => leg.doors) }
