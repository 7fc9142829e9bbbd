// Deals the doors into packets. The page's main promises are the claims on `Plan.new`, and they
// hold whatever territories are proposed, by the search or by hand.
import extra/text_order
import ./block { BlockId }
import ./door { Door, Side, unit_of }
import ./roll { is_excluded }
import ./step { Step }
import ./territory { connected_part, is_connected }
import ./town { Town }
import ./walk { covers }
import ./way { is_unbroken }

// One side of one block, with its doors in walking order.
pub data Leg { step: Step, doors: List<Door> }

// One volunteer's work.
pub data Packet { blocks: List<BlockId>, legs: List<Leg> }

pub type Plan { pub readonly packets: List<Packet>, pub readonly unplaced: List<Door> }

spec fn times_in(legs: [Leg], door: Door) -> Int { legs.sum(leg => leg.doors.count_of(door)) }

// If the part has one of a building's doors, it has all that are eligible.
spec fn has_whole_buildings(part: [Door], eligible: [Door]) -> Bool {
  every door in part {
    every other in eligible {
      if other.building == door.building { part.has(other) }
    }
  }
}

spec fn is_on(town: Town, id: BlockId, side: Side, door: Door) -> Bool {
  block = town.blocks.get(id) else return false
  door.building.street == block.street
    and block.low <= door.building.number <= block.high
    and (door.building.number % 2 == 1) == (side == :odd)
}

spec fn is_in_walking_order(side: Side, doors: [Door]) -> Bool {
  every at in 1..doors.size {
    (previous, next) = (doors[at - 1].building.number, doors[at].building.number)
    if side == :odd { previous <= next } else { previous >= next }
  }
}

// The leg divides no building, and has only its own side's doors, in order.
spec fn is_sound(town: Town, leg: Leg, eligible: [Door]) -> Bool {
  has_whole_buildings(leg.doors, eligible)
    and is_in_walking_order(leg.step.side, leg.doors)
    and every door in leg.doors { is_on(town, leg.step.block, leg.step.side, door) }
}

// The territory is connected, and each side of its blocks has one sound leg, in an unbroken walk.
spec fn is_walkable(town: Town, packet: Packet, eligible: [Door]) -> Bool {
  steps = packet.legs.map(leg => leg.step)
  is_connected(town, packet.blocks)
    and covers(steps, packet.blocks)
    and is_unbroken(town, packet.blocks, steps)
    and every leg in packet.legs { is_sound(town, leg, eligible) }
}

// None of these doors is on one of these blocks.
spec fn are_off(town: Town, blocks: [BlockId], doors: [Door]) -> Bool {
  every block in blocks {
    every door in doors {
      not is_on(town, block, :odd, door) and not is_on(town, block, :even, door)
    }
  }
}

spec fn are_apart(a: [BlockId], b: [BlockId]) -> Bool {
  every block in a { not b.has(block) }
}

// The territory is connected, and none before it has any of its blocks.
spec fn is_lawful(town: Town, territories: [List<BlockId>], at: Int) -> Bool {
  0 <= at < territories.size
    and is_connected(town, territories[at])
    and every earlier in 0..at { are_apart(territories[earlier], territories[at]) }
}

// The packet has only blocks that were proposed for it, and has them all unless that breaks a rule.
spec fn follows_proposal(
  town: Town,
  territories: [List<BlockId>],
  at: Int,
  packet: Packet,
) -> Bool {
  proposed = territories.get(at) else return false
  (every block in packet.blocks { proposed.has(block) })
    and if is_lawful(town, territories, at) {
      every block in proposed { packet.blocks.has(block) }
    }
}

pub fn Plan.new(town: Town, eligible: [Door], territories: [List<BlockId>]) -> Plan {
  // No door is lost, repeated or made up.
  claim every door: Door {
    result.packets.sum(packet => times_in(packet.legs, door)) + result.unplaced.count_of(door)
      == eligible.count_of(door)
  }

  claim every packet in result.packets { is_walkable(town, packet, eligible) }

  // No two packets share a block.
  claim every later, packet in result.packets {
    every earlier in 0..later { are_apart(result.packets[earlier].blocks, packet.blocks) }
  }

  claim result.packets.size == territories.size
  claim every at, packet in result.packets { follows_proposal(town, territories, at, packet) }

  // No door is left unplaced on a block that somebody walks.
  claim every packet in result.packets { are_off(town, packet.blocks, result.unplaced) }

  var packets = List<Packet>(), left: List<Door> = eligible
  for at, territory in territories {
    // A building's doors share a side of a block, so a leg takes all of them or leaves them all.
    invariant has_whole_buildings(left, eligible)
    invariant packets.size == at
    invariant every done, packet in packets { follows_proposal(town, territories, done, packet) }
    invariant every later, packet in packets {
      every earlier in 0..later { are_apart(packets[earlier].blocks, packet.blocks) }
    }

    free = territory.filter(block => not packets.any(packet => packet.blocks.has(block)))
    prove if is_lawful(town, territories, at) { free == territory }
    packets.push(take_packet(town, connected_part(town, free), edit left, eligible))
  }

  Plan { packets, unplaced: left }
}

// An excluded door is in no packet and isn't unplaced, whatever is proposed, locked or moved.
pub proof fn excluded_doors_appear_nowhere(
  town: Town,
  listed: [Door],
  exclusions: [Door],
  territories: [List<BlockId>],
  door: Door,
) {
  require is_excluded(door, exclusions)
  claim if Plan(town, roll.eligible(listed, exclusions), territories) returns plan {
    not plan.unplaced.has(door) and every packet in plan.packets {
      every leg in packet.legs { not leg.doors.has(door) }
    }
  }
}

fn take_packet(town: Town, blocks: [BlockId], edit left: List<Door>, eligible: [Door]) -> Packet {
  proved require is_connected(town, blocks) and has_whole_buildings(left, eligible)
  claim result.blocks == blocks and is_walkable(town, result, eligible)
  claim has_whole_buildings(left, eligible) and are_off(town, blocks, left)
  claim every door in left { (old left).has(door) }
  claim every door: Door {
    times_in(result.legs, door) + left.count_of(door) == (old left).count_of(door)
  }

  steps = walk.walk(town, blocks)
  var legs = List<Leg>()
  for at, step in steps {
    invariant has_whole_buildings(left, eligible)
    invariant every leg in legs { is_sound(town, leg, eligible) }
    invariant every done in steps[..at] {
      every door in left { not is_on(town, done.block, done.side, door) }
    }

    legs.push(take_leg(town, step, edit left))
  }

  Packet { blocks, legs }
}

// Moves the doors on one side of a block out of those that are left.
fn take_leg(town: Town, step: Step, edit left: List<Door>) -> Leg {
  claim result.step == step and is_in_walking_order(step.side, result.doors)
  claim every door: Door {
    result.doors.count_of(door) + left.count_of(door) == (old left).count_of(door)
  }

  claim every door: Door {
    result.doors.has(door) == ((old left).has(door) and is_on(town, step.block, step.side, door))
  }

  claim every door: Door {
    left.has(door) == ((old left).has(door) and not is_on(town, step.block, step.side, door))
  }

  block = town.blocks[step.block]
  doors = left.filter(door => block.holds(door.building) and door.building.side() == step.side)
  left.retain(door => not (block.holds(door.building) and door.building.side() == step.side))
  Leg { step, doors: in_walking_order(step.side, doors) }
}

// A building's apartments count upward, whichever way the street is walked.
fn in_walking_order(side: Side, take doors: List<Door>) -> List<Door> {
  claim is_permutation(result, old doors) and is_in_walking_order(side, result)

  doors.sort_by(door => text_order.sort_key(unit_of(door.parts)))
  doors.sort_with((a, b) => {
    (first, second) = if side == :odd { (a.building, b.building) } else { (b.building, a.building) }
    (first.number, first.suffix) < (second.number, second.suffix)
  })

  doors
}

pub fn Packet.doors(self) -> List<Door> { @legs.flat_map(leg => leg.doors) }
