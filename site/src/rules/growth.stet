// Grows territories outward, a block at a time. Nothing here is proved: it only makes proposals,
// which territory.stet then cuts down to what's connected.
import ./block { BlockId }
import ./survey { Survey }

// A territory's blocks, in the order that it took them.
pub type Territory = List<BlockId>

// The territory with the least work takes the nearest free block, until none can take any more.
pub fn grow(
  survey: Survey,
  take territories: List<Territory>,
  take is_taken: List<Bool>,
) -> List<Territory> {
  mark(edit is_taken, territories, true)
  var efforts = territories.map(territory => survey.effort(territory))

  // How many of each territory's first blocks have no free neighbor left.
  var spent = List.filled(territories.size, 0)
  var growing = List.filled_by(territories.size, index => index)
  while growing.min_by(index => efforts[index]) is some(lightest) {
    edge = territories[lightest].get(spent[lightest]) else {
      growing.retain(index => index != lightest)
      continue
    }

    if survey.town.neighbors[edge].first_where(block => not is_taken[block]) is some(block) {
      is_taken[block] = true
      territories[lightest].push(block)
      efforts[lightest] += survey.seconds[block]
    } else {
      spent[lightest] += 1
    }
  }

  territories
}

pub fn mark(edit is_taken: List<Bool>, territories: [Territory], value: Bool) {
  for territory in territories {
    for block in territory { is_taken[block] = value }
  }
}

pub fn none_taken(survey: Survey) -> List<Bool> { List.filled(survey.town.blocks.size, false) }

// Drops the blocks that have no doors and lead to none. Each block has to meet an earlier one.
pub fn trimmed(survey: Survey, territory: [BlockId]) -> Territory {
  var is_needed = territory.map(block => survey.has_doors(block))
  if not is_needed.has(false) { return territory }
  for at, block in reverse territory {
    if not is_needed[at] { continue }
    ways_in = survey.town.neighbors[block].filter_map(other => territory[..at].find(other))
    if ways_in.min_by(way => (not is_needed[way], way)) is some(way) { is_needed[way] = true }
  }

  var kept = Territory()
  for at, block in territory {
    if is_needed[at] { kept.push(block) }
  }

  kept
}

// Returns the parts of town that have doors and are cut off from each other.
pub fn districts(survey: Survey) -> List<Territory> {
  var found = List<Territory>(), is_taken = none_taken(survey)
  for block in 0..survey.town.blocks.size {
    if is_taken[block] or not survey.has_doors(block) { continue }
    district = grow(survey, [[block]], is_taken)
    mark(edit is_taken, district, true)
    found.append(district)
  }

  found
}
