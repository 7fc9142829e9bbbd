// Finds a packet for each block with doors that has none, without going past the walk limit.
import ./balance { Volunteers }
import ./block { BlockId }
import ./deal { Assignment, least_busy, totals }
import ./growth { Territory, trimmed }
import ./limit { WalkLimit, in_seconds }
import ./survey { Survey }

// A block joins a packet that it meets if there's room. Otherwise it starts the next packet, for
// the volunteer with the least to do.
pub fn take_in(
  survey: Survey,
  take packets: List<Assignment>,
  volunteers: Volunteers,
  limit: WalkLimit,
) -> List<Assignment> {
  var held = Set.of(packets.flat_map(packet => packet.territory))

  // Where two packets have room for a block, it goes to the less busy volunteer.
  loads = totals(survey, packets, volunteers)
  for at in List.filled_by(packets.size, at => at).sorted_by(at => loads[packets[at].volunteer]) {
    fill(survey, edit packets[at].territory, edit held, limit)
  }

  for block in survey.blocks_with_doors() {
    if not held.add(block) { continue }
    volunteer = least_busy(totals(survey, packets, volunteers))
    var territory: Territory = [block]
    fill(survey, edit territory, edit held, limit)
    packets.push(Assignment { territory, volunteer })
  }

  packets
}

// Adds the nearest block that fits, for as long as there is one.
fn fill(survey: Survey, edit territory: Territory, edit held: Set<BlockId>, limit: WalkLimit) {
  loop {
    block = territory
        .flat_map(own => survey.town.neighbors[own])
        .filter(other => survey.has_doors(other) and not held.has(other))
        .first_where(other => survey.effort(joined(survey, territory, other)) <= in_seconds(limit))
      else return
    held.add(block)
    territory = joined(survey, territory, block)
  }
}

// The new block may make an empty one needless.
fn joined(survey: Survey, territory: Territory, block: BlockId) -> Territory {
  trimmed(survey, (copy territory) + [block])
}
