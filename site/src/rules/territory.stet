// What it means for a territory to be connected, and the check that every proposal goes through.
import ./block { BlockId }
import ./town { Town, meet }

// Each block meets one before it, so all can be reached from the first without leaving the
// territory or crossing a barrier.
pub spec fn is_connected(town: Town, blocks: [BlockId]) -> Bool {
  every later in 1..blocks.size {
    any earlier in 0..later { meet(town.junctions, blocks[earlier], blocks[later]) }
  }
}

// Returns the blocks that can be reached from the first without leaving the others.
pub fn connected_part(town: Town, blocks: [BlockId]) -> List<BlockId> {
  claim is_connected(town, result)
  claim every block in result { blocks.has(block) }

  first = blocks.first() else return []
  var reached: List<BlockId> = [first], at = 0
  while at < reached.size {
    for next in town.neighbors[reached[at]] {
      if blocks.has(next) and not reached.has(next) { reached.push(next) }
    }

    at += 1
  }

  reached
}
