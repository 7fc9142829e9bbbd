// Cuts one packet out of the blocks that are free, for the search in packing.stet.
import random { Rng }
import ./block { BlockId }
import ./growth { trimmed }
import ./survey { Survey }
import ./territory { Territory }

// A block that has been reached, and the position of the one that led to it.
data Lead { block: BlockId, from: Size, is_kept: Bool = false }

// Spreads out from the start, and takes each block with doors that fits in the seconds allowed,
// along with the empty ones that lead to it. The start is taken however long it is.
pub fn carve(
  survey: Survey,
  start: BlockId,
  allowed: Int,
  edit is_taken: List<Bool>,
  edit rng: Rng,
) -> Territory {
  var leads: List<Lead> = [Lead { block: start, from: 0, is_kept: true }]
  var left = allowed - survey.seconds[start]
  is_taken[start] = true

  // Taking the nearest first gives a round shape, but some towns only fit together in odd ones.
  is_wayward = rng.chance(0.3)
  turn = rng.below(60)
  var next: Size = 0
  while next < leads.size {
    if is_wayward and next > 0 { leads.swap(next, rng.between(next, leads.size - 1)) }
    (at, block) = (next, leads[next].block)
    next += 1
    toll = toll_to(survey, leads, at)
    if at > 0 and toll > left { continue }
    if survey.has_doors(block) {
      keep(edit leads, at)
      left -= toll
    }

    neighbors = survey.town.neighbors[block]
    for step in 0..neighbors.size {
      other = neighbors[(turn + step) % neighbors.size]
      if is_taken[other] { continue }
      is_taken[other] = true
      leads.push(Lead { block: other, from: at })
    }
  }

  for lead in leads { is_taken[lead.block] = false }
  territory = trimmed(survey, leads.filter(lead => lead.is_kept).map(lead => lead.block))
  for block in territory { is_taken[block] = true }

  territory
}

// The seconds that this block would add, with the empty ones on the way to it.
fn toll_to(survey: Survey, leads: [Lead], end: Size) -> Int {
  var seconds = 0, at = end
  while not leads[at].is_kept {
    seconds += survey.seconds[leads[at].block]
    at = leads[at].from
  }

  seconds
}

fn keep(edit leads: List<Lead>, end: Size) {
  var at = end
  while not leads[at].is_kept {
    leads[at].is_kept = true
    at = leads[at].from
  }
}

// Picks a free block that's out on an edge, since starting there is less likely to strand others.
pub fn outlying(survey: Survey, free: [BlockId], is_taken: [Bool], edit rng: Rng) -> BlockId {
  require not free.is_empty()

  first = rng.below(free.size)
  if rng.chance(0.2) { return free[first] }
  List
      .filled_by(free.size, step => free[(first + step) % free.size])
      .min_by(block => survey.town.neighbors[block].count(other => not is_taken[other]))
    else panic("some block is free")
}
