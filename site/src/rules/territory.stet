// What it means for a territory to be connected, and the check that every proposal goes through.
import ./block { BlockId }
import ./meeting { meet }
import ./town { Town }

// Each block meets one before it, so all can be reached from the first without leaving the
// territory or crossing a barrier.
pub spec fn is_connected(town: Town, blocks: [BlockId]) -> Bool {
  every later in 1..blocks.size {
    any earlier in 0..later { meet(town.junctions, blocks[earlier], blocks[later]) }
  }
}

// Returns the blocks that can be reached from the first without leaving the others. A connected
// territory keeps its order, since that decides which of its empty blocks are needed.
pub fn connected_part(town: Town, blocks: [BlockId]) -> List<BlockId> {
  claim is_connected(town, result)
  claim every block in result { blocks.has(block) }

  first = blocks.first() else return []
  var reached: List<BlockId> = [first], seen = Set.of([first])
  loop {
    invariant is_connected(town, reached)
    invariant every block: BlockId { seen.has(block) == reached.has(block) }

    size_before = reached.size
    for block in blocks {
      invariant is_connected(town, reached)
      invariant every other: BlockId { seen.has(other) == reached.has(other) }

      if seen.has(block) or not town.neighbors[block].any(other => seen.has(other)) { continue }
      seen.add(block)
      reached.push(block)
    }

    if reached.size == size_before { return reached }
  }
}
