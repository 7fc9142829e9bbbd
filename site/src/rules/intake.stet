// Finds a packet for each block with doors that has none, without going past the walk limit.
import ./block { BlockId }
import ./deal { Assignment, least_busy, totals }
import ./growth { trimmed }
import ./limit { WalkLimit, in_seconds, is_within }
import ./survey { Survey }
import ./territory { Territory }
import ./volunteers { Volunteers }

pub spec fn leaves_none_out(survey: Survey, packets: [Assignment]) -> Bool {
  every block, doors in survey.doors {
    doors.is_empty() or any packet in packets { packet.territory.has(block) }
  }
}

spec fn are_in_packets(survey: Survey, blocks: Set<BlockId>, packets: [Assignment]) -> Bool {
  every block in blocks {
    not survey.has_doors(block) or any packet in packets { packet.territory.has(block) }
  }
}

// The territory has lost no block with doors, and is within the limit if it has changed at all.
spec fn is_grown_from(
  survey: Survey,
  after: Territory,
  before: Territory,
  limit: WalkLimit,
) -> Bool {
  (after == before or is_within(survey, after, limit))
    and every block in before { after.has(block) or not survey.has_doors(block) }
}

// A block joins a packet that it meets if there's room. Otherwise it starts the next packet, for
// the volunteer with the least to do.
pub fn take_in(
  survey: Survey,
  take packets: List<Assignment>,
  volunteers: Volunteers,
  limit: WalkLimit,
) -> List<Assignment> {
  claim leaves_none_out(survey, result) and result.size >= (old packets).size
  claim every at, before in old packets {
    result[at].volunteer == before.volunteer
      and is_grown_from(survey, result[at].territory, before.territory, limit)
  }

  claim every at, packet in result {
    if at >= (old packets).size {
      packet.volunteer < volunteers
        and (packet.territory.size == 1 or is_within(survey, packet.territory, limit))
    }
  }

  var held = Set.of(packets.flat_map(packet => packet.territory))

  // Where two packets have room for a block, it goes to the less busy volunteer.
  loads = totals(survey, packets, volunteers)
  for at in List.filled_by(packets.size, at => at).sorted_by(at => loads[packets[at].volunteer]) {
    invariant are_in_packets(survey, held, packets)

    fill(survey, edit packets[at].territory, edit held, limit)
  }

  with_doors = survey.blocks_with_doors()
  for at, block in with_doors {
    invariant are_in_packets(survey, held, packets)
    invariant every done in with_doors[..at] { held.has(done) }

    if not held.add(block) { continue }
    volunteer = least_busy(totals(survey, packets, volunteers))
    var territory: Territory = [block]
    fill(survey, edit territory, edit held, limit)
    packets.push(Assignment { territory, volunteer })
  }

  packets
}

// Adds the nearest block that fits, for as long as there is one.
fn fill(survey: Survey, edit territory: Territory, edit held: Set<BlockId>, limit: WalkLimit) {
  claim is_grown_from(survey, territory, old territory, limit)
  claim every block in held { (old held).has(block) or territory.has(block) }
  claim every block in old held { held.has(block) }

  loop {
    invariant every block in held {
      (old held).has(block) or (territory.has(block) and survey.has_doors(block))
    }

    block = territory
        .flat_map(own => survey.town.neighbors[own])
        .filter(other => survey.has_doors(other) and not held.has(other))
        .first_where(other => survey.effort(joined(survey, territory, other)) <= in_seconds(limit))
      else return
    held.add(block)
    territory = joined(survey, territory, block)
  }
}

// The new block may make an empty one needless.
fn joined(survey: Survey, territory: Territory, block: BlockId) -> Territory {
  trimmed(survey, (copy territory) + [block])
}
