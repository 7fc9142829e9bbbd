// Goes between territories and the named blocks of a lock. It says which blocks to save, and fits
// saved ones to the lists as they are now.
import ../block { Block, BlockId }
import ../deal { Assignment }
import ../growth { grow, none_taken, trimmed }
import ../intake { leaves_none_out, take_in }
import ../limit { WalkLimit, is_within }
import ../survey { Survey }
import ../territory { Territory, connected_part, is_connected }
import ../town { Town }
import ../volunteers { Volunteers }

// Returns what to save in place of the earlier lock. That stays if there are no blocks to lock,
// since an empty lock counts as none, and the town would be shared out afresh.
pub fn renewed(
  survey: Survey,
  territories: [Territory],
  earlier: [List<Block>],
) -> List<List<Block>> {
  if territories.all(territory => territory.is_empty()) { return earlier }
  town = survey.town
  if not earlier.flatten().any(block => town.blocks.has(block)) {
    return by_name(town, territories)
  }

  // A volunteer keeps the blocks that have no doors or no junctions just now, for when those
  // return.
  (held, known) = (Set.of(territories.flatten()), by_id(town, earlier))
  var saved = List<List<Block>>()
  for at, territory in territories {
    before = earlier.get(at) else []  // A late block may have started this packet.
    idle =
      (known.get(at) else []).filter(block => not held.has(block) and not survey.has_doors(block))
    kept = if territory.is_empty() {
      largest_part(survey, idle)
    } else {
      connected_part(town, territory + idle)
    }

    saved.push(
      kept.map(block => town.blocks[block]) + before.filter(block => not town.blocks.has(block))
    )
  }

  saved
}

// Whether each territory from before a change still has all of its blocks that have doors.
pub fn keeps_doors(survey: Survey, before: [Territory], after: [Territory]) -> Bool {
  require before.size <= after.size
  claim result == every at, territory in before {
    every block in territory { after[at].has(block) or not survey.has_doors(block) }
  }

  for at, territory in before {
    if territory.any(block => survey.has_doors(block) and not after[at].has(block)) { return false }
  }

  true
}

pub fn by_name(town: Town, territories: [Territory]) -> List<List<Block>> {
  territories.map(territory => territory.map(block => town.blocks[block]))
}

// Leaves out the blocks that the junctions no longer have.
pub fn by_id(town: Town, packets: [List<Block>]) -> List<Territory> {
  var ids = Map<Block, BlockId>()
  for id, block in town.blocks { ids[block] = id }
  packets.map(blocks => blocks.filter_map(block => ids.get(block)))
}

// Fits locked territories to the lists as they are now. Returns none if nothing is locked, or if
// the lists are now of another town.
pub fn restore(survey: Survey, locked: [List<Block>]) -> List<Territory>? {
  refitted(survey, try looked_up(survey.town, locked))
}

// The same under a walk limit, where `holders` has each locked packet's volunteer.
pub fn restore_within(
  survey: Survey,
  locked: [List<Block>],
  holders: [Size],
  volunteers: Volunteers,
  limit: WalkLimit,
) -> List<Assignment>? {
  refitted_within(survey, try looked_up(survey.town, locked), holders, volunteers, limit)
}

fn looked_up(town: Town, locked: [List<Block>]) -> List<Territory>? {
  known = by_id(town, locked)
  if known.all(territory => territory.is_empty()) { none } else { known }
}

// A territory that has been cut in two keeps its larger part, and any block that's left over joins
// a territory beside it.
fn refitted(survey: Survey, locked: [Territory]) -> List<Territory> {
  // Whatever else has changed, a territory that's still connected keeps each block that has doors.
  claim result.size == locked.size
  claim every at, territory in locked {
    if is_connected(survey.town, territory) {
      every block in territory { result[at].has(block) or not survey.has_doors(block) }
    }
  }

  cores = locked.map(territory => largest_part(survey, territory))
  grow(survey, cores, none_taken(survey)).map(territory => trimmed(survey, territory))
}

// Under a limit, a block that's left over joins a packet only if there's room.
fn refitted_within(
  survey: Survey,
  locked: [Territory],
  holders: [Size],
  volunteers: Volunteers,
  limit: WalkLimit,
) -> List<Assignment> {
  // A packet keeps its number and its volunteer, and if it's still connected, its blocks with
  // doors.
  claim result.size >= locked.size
  claim every at, holder in holders {
    if at < locked.size and holder < volunteers { result[at].volunteer == holder }
  }

  claim every at, territory in locked {
    if is_connected(survey.town, territory) {
      every block in territory {
        result[at].territory.has(block) or not survey.has_doors(block)
      }
    }
  }

  // No block is left out, and none is added to a packet that's then over, unless it's alone there.
  claim leaves_none_out(survey, result)
  claim every at, packet in result {
    packet.volunteer < volunteers
      and (is_within(survey, packet.territory, limit)
        or if at < locked.size {
          every block in packet.territory { locked[at].has(block) }
        } else {
          packet.territory.size == 1
        })
  }

  cores = locked.map(territory => trimmed(survey, largest_part(survey, territory)))
  take_in(survey, deal.held_by(survey, cores, holders, volunteers), volunteers, limit)
}

pub fn largest_part(survey: Survey, territory: Territory) -> Territory {
  claim every block in result { territory.has(block) }
  claim if is_connected(survey.town, territory) {
    every block in territory { result.has(block) }
  }

  var largest = connected_part(survey.town, territory)
  var left = territory.filter(block => not largest.has(block))
  while not left.is_empty() {
    invariant if is_connected(survey.town, territory) {
      left.is_empty() and every block in territory { largest.has(block) }
    }

    part = connected_part(survey.town, left)
    left.retain(block => not part.has(block))
    if weight(survey, part) > weight(survey, largest) { largest = part }
  }

  largest
}

// A part with no doors comes last, however long it takes to walk.
fn weight(survey: Survey, part: Territory) -> (Bool, Int) {
  (part.any(block => survey.has_doors(block)), survey.effort(part))
}
