// Searches for territories of similar effort. It grows them from random seeds, and then repeatedly
// regrows a few neighbors from new seeds, keeping the result if it's fairer.
import random { Rng }
import ./block { BlockId }
import ./growth { grow, mark, none_taken, trimmed }
import ./survey { Survey }
import ./territory { Territory, links }
import ./volunteers { Volunteers }

// The search regrows about this many blocks in all, which keeps a large town from stalling the
// page.
const search_budget = 400_000

// Early on, the search accepts a step that costs this much more, so that it can leave a dead end.
const first_tolerance = 600.0
const compactness_weight = 8.0

// Proposes a territory for each volunteer, or fewer if there aren't enough blocks with doors.
// The same arguments always give the same answer. `rounds` limits the regrowings per volunteer.
pub fn propose(
  survey: Survey,
  volunteers: Volunteers,
  seed: Int,
  rounds: Int = 1_000,
) -> List<Territory> {
  var rng = random.new(seed), territories = List<Territory>()
  affordable = min(rounds, search_budget / (2 * survey.town.blocks.size + 1))
  for crew in crews(survey, volunteers) {
    territories.append(divide(survey, crew, crew.size * affordable, edit rng))
  }

  territories.sorted_by(territory => territory.min() else 0)
}

// The volunteers who share a district. Each needs a block with doors to start from.
data Crew { starts: List<BlockId>, effort: Int, size: Size = 0 }

// Every district gets a volunteer, largest first. The rest go wherever the load is heaviest.
fn crews(survey: Survey, volunteers: Volunteers) -> List<Crew> {
  var all = growth.districts(survey).map(district => Crew {
    starts: district.filter(block => survey.has_doors(block)),
    effort: survey.effort(trimmed(survey, district)),
  })

  for _ in 0..volunteers {
    with_room = List.filled_by(all.size, at => at).filter(at => all[at].size < all[at].starts.size)
    neediest =
      with_room.max_by(at => (all[at].size == 0, all[at].effort / max(all[at].size, 1))) else break
    all[neediest].size += 1
  }

  all.filter(crew => crew.size > 0)
}

fn divide(survey: Survey, crew: Crew, rounds: Int, edit rng: Rng) -> List<Territory> {
  var is_taken = none_taken(survey)
  var territories = grow_from(survey, rng.sample(crew.starts, crew.size), is_taken)
  if crew.size == 1 { return territories }

  mark(edit is_taken, territories, true)
  fair_share = F64(crew.effort) / F64(crew.size)
  for round in 0..rounds {
    group = nearby_group(survey, territories, edit rng)
    before = group.map(at => territories[at])
    mark(edit is_taken, before, false)
    after = regrown(survey, before, is_taken, edit rng) else copy before

    tolerance = first_tolerance * (1.0 - F64(round) / F64(rounds)).pow(2.0)
    is_kept = cost(survey, after, fair_share) <= cost(survey, before, fair_share) + tolerance
    chosen = if is_kept { after } else { before }
    mark(edit is_taken, chosen, true)
    for place, at in group { territories[at] = chosen[place] }
  }

  territories
}

fn grow_from(survey: Survey, seeds: [BlockId], is_taken: [Bool]) -> List<Territory> {
  grow(survey, seeds.map(seed => [seed]), is_taken).map(territory => trimmed(survey, territory))
}

// Returns none if the new seeds can't reach all the doors that the old territories had.
fn regrown(
  survey: Survey,
  before: [Territory],
  is_taken: [Bool],
  edit rng: Rng,
) -> List<Territory>? {
  starts = before.flatten().filter(block => survey.has_doors(block))
  after = grow_from(survey, rng.sample(starts, before.size), is_taken)
  reached = after.sum(territory => territory.count(block => survey.has_doors(block)))
  if reached == starts.size { after } else { none }
}

// Picks a territory, and the next one or two that a random stroll from it runs into.
fn nearby_group(survey: Survey, territories: [Territory], edit rng: Rng) -> List<Int> {
  first = rng.below(territories.size)
  wanted = min(2 + rng.below(2), territories.size)
  var group: List<Int> = [first]
  var block = rng.choice(territories[first]) else panic("a territory has its seed")
  for _ in 0..60 {
    block = rng.choice(survey.town.neighbors[block]) else break
    owner = territories.find_where(territory => territory.has(block)) else continue
    if not group.has(owner) { group.push(owner) }
    if group.size == wanted { break }
  }

  group
}

// Lower is better. Fairness counts most, and then having blocks that meet each other, not a string.
fn cost(survey: Survey, territories: [Territory], fair_share: F64) -> F64 {
  var total = 0.0
  for territory in territories {
    percent_off = 100.0 * (F64(survey.effort(territory)) - fair_share) / fair_share
    compactness = compactness_weight * F64(links(survey.town, territory)) / F64(territory.size)
    total += percent_off * percent_off - compactness
  }

  total
}
