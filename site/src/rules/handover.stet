// Moving one block to another volunteer by hand.
import ./block { BlockId }
import ./growth { Territory, trimmed }
import ./survey { Survey }
import ./territory { connected_part }

// Returns the territories after the move, or none if it would leave one in pieces or with no doors.
pub fn moved(
  survey: Survey,
  take territories: List<Territory>,
  block: BlockId,
  to: Size,
) -> List<Territory>? {
  from = try territories.find_where(territory => territory.has(block))
  if from == to or not survey.has_doors(block) { return none }

  larger = connected_part(survey.town, (try territories.get(to)) + [block])
  smaller = connected_part(survey.town, territories[from].filter(other => other != block))
  if not larger.has(block) or smaller.size < territories[from].size - 1 { return none }

  territories[from] = trimmed(survey, smaller)
  territories[to] = larger
  if territories[from].is_empty() { none } else { territories }
}
