// Once sheets are printed, a late change to the lists mustn't reshuffle everyone. So territories
// can be locked, which saves their blocks by name.
import ./block { Block, BlockId }
import ./growth { Territory, grow, none_taken, trimmed }
import ./survey { Survey }
import ./territory { connected_part }
import ./town { Town }

// Returns what to save in place of the earlier lock. That stays if there are no blocks to lock,
// since an empty lock counts as none, and the town would be shared out afresh.
pub fn renewed(town: Town, territories: [Territory], earlier: [List<Block>]) -> List<List<Block>> {
  if territories.all(territory => territory.is_empty()) { return earlier }
  by_name(town, territories)
}

fn by_name(town: Town, territories: [Territory]) -> List<List<Block>> {
  territories.map(territory => territory.map(block => town.blocks[block]))
}

// Fits locked territories to the lists as they are now. One that has been cut in two keeps its
// larger part, and any block that's left over joins a territory beside it. Returns none if nothing
// is locked, or if the lists are now of another town.
pub fn restore(survey: Survey, locked: [List<Block>]) -> List<Territory>? {
  cores = locked.map(
    blocks => largest_part(survey, blocks.filter_map(block => survey.town.blocks.find(block)))
  )
  if cores.all(core => core.is_empty()) { return none }
  grow(survey, cores, none_taken(survey)).map(territory => trimmed(survey, territory))
}

fn largest_part(survey: Survey, take blocks: List<BlockId>) -> Territory {
  var largest = Territory()
  while not blocks.is_empty() {
    part = connected_part(survey.town, blocks)
    blocks.retain(block => not part.has(block))
    if survey.effort(part) > survey.effort(largest) { largest = part }
  }

  largest
}
