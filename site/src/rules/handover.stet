// Moving one block to another volunteer by hand.
import ./block { BlockId }
import ./growth { trimmed }
import ./survey { Survey }
import ./territory { Territory, all_or_none, connected_part, is_connected }

spec fn are_connected(survey: Survey, territories: [Territory]) -> Bool {
  every territory in territories { is_connected(survey.town, territory) }
}

// Apart from the block that's moved, the territory has gained no block, and lost none with doors.
spec fn has_same_doors(
  survey: Survey,
  before: Territory,
  after: Territory,
  moved: BlockId,
) -> Bool {
  (every block in after { block == moved or before.has(block) }) and every block in before {
    block == moved or after.has(block) or not survey.has_doors(block)
  }
}

// Returns the territories after the move, or none if it would leave one in pieces or with no doors.
pub fn moved(
  survey: Survey,
  take territories: List<Territory>,
  block: BlockId,
  to: Size,
) -> List<Territory>? {
  // The block changes hands, and everyone keeps their other doors, in one piece.
  claim if result is some(after) and are_connected(survey, old territories) {
    after.size == (old territories).size and are_connected(survey, after) and after[to].has(block)
  }

  claim if result is some(after) and are_connected(survey, old territories) {
    every at, before in old territories { has_same_doors(survey, before, after[at], block) }
  }

  // The first territory that had the block gives it up, and no other gets it.
  claim if result is some(after) {
    every at, territory in after {
      at == to
        or not territory.has(block)
        or ((old territories)[at].has(block)
          and any earlier in 0..at { (old territories)[earlier].has(block) })
    }
  }

  from = try territories.find_where(territory => territory.has(block))
  if from == to or not survey.has_doors(block) { return none }

  taker = try territories.get(to)
  larger = connected_part(survey.town, taker + [block])
  proof all_or_none(survey.town, larger, taker, taker.size)
  rest = territories[from].filter(other => other != block)
  smaller = connected_part(survey.town, rest)
  if not larger.has(block) or not rest.all(other => smaller.has(other)) { return none }

  territories[from] = trimmed(survey, smaller)
  territories[to] = larger
  if territories[from].is_empty() { none } else { territories }
}
