// Grows territories outward, a block at a time. These are only proposals, which plan.stet cuts
// down to what's lawful. The claims here are those that a lock or a move by hand relies on.
import ./block { BlockId }
import ./meeting { meet }
import ./survey { Survey }
import ./territory { Territory, is_connected }
import ./town { Town }

// The territory with the least work takes the nearest free block, until none can take any more.
pub fn grow(
  survey: Survey,
  take territories: List<Territory>,
  take is_taken: List<Bool>,
) -> List<Territory> {
  claim result.size == (old territories).size
  claim every at, before in old territories {
    every block in before { result[at].has(block) }
  }

  mark(edit is_taken, territories, true)
  var efforts = territories.map(territory => survey.effort(territory))

  // How many of each territory's first blocks have no free neighbor left.
  var spent = List.filled(territories.size, 0)
  var growing = List.filled_by(territories.size, index => index)
  while growing.min_by(index => efforts[index]) is some(lightest) {
    edge = territories[lightest].get(spent[lightest]) else {
      growing.retain(index => index != lightest)
      continue
    }

    if survey.town.neighbors[edge].first_where(block => not is_taken[block]) is some(block) {
      is_taken[block] = true
      territories[lightest].push(block)
      efforts[lightest] += survey.seconds[block]
    } else {
      spent[lightest] += 1
    }
  }

  territories
}

pub fn mark(edit is_taken: List<Bool>, territories: [Territory], value: Bool) {
  for territory in territories {
    for block in territory { is_taken[block] = value }
  }
}

pub fn none_taken(survey: Survey) -> List<Bool> { List.filled(survey.town.blocks.size, false) }

// Drops the blocks that have no doors and lead to none. Each block has to meet an earlier one.
pub fn trimmed(survey: Survey, territory: [BlockId]) -> Territory {
  claim every block in result { territory.has(block) }
  claim every block in territory { result.has(block) or not survey.has_doors(block) }
  claim if is_connected(survey.town, territory) { is_connected(survey.town, result) }

  var is_needed = territory.map(block => survey.has_doors(block))
  if not is_needed.has(false) { return territory }
  for at, block in reverse territory {
    invariant every place, other in territory { is_needed[place] or not survey.has_doors(other) }
    invariant if is_connected(survey.town, territory) {
      every later in max(at, 1)..territory.size {
        if is_needed[later] {
          any earlier in 0..later {
            is_needed[earlier]
              and territory[earlier] != territory[later]
              and meet(survey.town.junctions, territory[earlier], territory[later])
          }
        }
      }
    }

    if is_needed[at] and way_in(survey.town, territory, at, is_needed) is some(way) {
      is_needed[way] = true
    }
  }

  var kept = Territory()
  for at, block in territory {
    invariant every done in 0..at { kept.has(territory[done]) or not is_needed[done] }

    if is_needed[at] { kept.push(block) }
  }

  kept
}

// Finds an earlier block that meets the one at this position, and prefers one that's needed anyway.
fn way_in(town: Town, territory: [BlockId], at: Size, is_needed: [Bool]) -> Int? {
  require at < territory.size
  claim if result is some(way) {
    0 <= way < at
      and territory[way] != territory[at]
      and meet(town.junctions, territory[way], territory[at])
  }

  claim if result is none {
    every earlier in territory[..at] {
      earlier == territory[at] or not meet(town.junctions, earlier, territory[at])
    }
  }

  town.neighbors[territory[at]]
    .filter_map(other => territory[..at].find(other))
    .min_by(way => (not is_needed[way], way))
}

// Returns the parts of town that have doors and are cut off from each other.
pub fn districts(survey: Survey) -> List<Territory> {
  var found = List<Territory>(), is_taken = none_taken(survey)
  for block in 0..survey.town.blocks.size {
    if is_taken[block] or not survey.has_doors(block) { continue }
    district = grow(survey, [[block]], is_taken)
    mark(edit is_taken, district, true)
    found.append(district)
  }

  found
}
