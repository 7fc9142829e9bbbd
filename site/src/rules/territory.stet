// What a territory is, when it's connected, and the check that every proposal goes through.
import ./block { BlockId }
import ./meeting { meet }
import ./town { Town }

// A territory's blocks, in the order that it took them.
pub type Territory = List<BlockId>

// Each block meets another before it, so all can be reached from the first without leaving the
// territory or crossing a barrier.
pub spec fn is_connected(town: Town, blocks: [BlockId]) -> Bool {
  every later in 1..blocks.size {
    any earlier in 0..later {
      blocks[earlier] != blocks[later] and meet(town.junctions, blocks[earlier], blocks[later])
    }
  }
}

// The part has each block of the whole that meets one of its own.
pub spec fn is_closed(town: Town, part: [BlockId], whole: [BlockId]) -> Bool {
  every block in part {
    every other in whole { part.has(other) or not meet(town.junctions, block, other) }
  }
}

// A closed part of a connected territory is all of it or none of it.
pub proof fn all_or_none(town: Town, part: [BlockId], whole: [BlockId], size: Int) {
  require is_closed(town, part, whole) and 0 <= size <= whole.size
  claim if is_connected(town, whole) {
    every at in 0..size { part.has(whole[at]) == part.has(whole[0]) }
  }

  if size > 0 { all_or_none(town, part, whole, size - 1) }
}

// Counts the meetings between a territory's blocks, once from each end. A round one has more than a
// string does.
pub fn links(town: Town, territory: Territory) -> Int {
  // The searches spend much of their time here, so each meeting is looked for from one end only.
  var meetings = 0
  for at, block in territory {
    earlier = territory[..at]
    meetings += town.neighbors[block].count(other => earlier.has(other))
  }

  2 * meetings
}

// Returns the blocks that can be reached from the first without leaving the others. A connected
// territory keeps its order, since that decides which of its empty blocks are needed.
pub fn connected_part(town: Town, blocks: [BlockId]) -> List<BlockId> {
  claim is_connected(town, result)
  claim every block in result { blocks.has(block) }
  claim is_closed(town, result, blocks) and result.first() == blocks.first()
  claim every block: BlockId { result.count_of(block) <= 1 }
  claim if is_connected(town, blocks) {
    every block in blocks { result.has(block) }
  }

  first = blocks.first() else return []
  var reached: List<BlockId> = [first], seen = Set.of([first])
  loop {
    invariant is_connected(town, reached)
    invariant every block: BlockId { seen.has(block) == reached.has(block) }

    size_before = reached.size
    for at, block in blocks {
      invariant reached.size >= size_before
      invariant reached.size > size_before or is_closed(town, reached, blocks[..at])
      invariant is_connected(town, reached)
      invariant every other: BlockId { seen.has(other) == reached.has(other) }

      if seen.has(block) or not town.neighbors[block].any(other => seen.has(other)) { continue }
      seen.add(block)
      reached.push(block)
    }

    if reached.size == size_before {
      proof all_or_none(town, reached, blocks, blocks.size)
      return reached
    }
  }
}
