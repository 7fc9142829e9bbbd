// Works out where on each block its junctions are, which the list doesn't say. The walking order
// and the map both need that. It has no say in which blocks are connected.
import ./block { BlockId }
import ./town { Town }

pub type CornerId = Size

pub type Corners {
  // The blocks at each corner, on both sides of any barrier. A dead end is a corner with one block.
  pub readonly blocks: List<List<BlockId>>,
  // Each block's corners, of which there are at least two, from its low numbers to its high ones.
  pub readonly along: List<List<CornerId>>,
}

pub fn Corners.new(town: Town) -> Corners {
  var blocks = distinct_corners(town)
  var along = List.filled(town.blocks.size, List<CornerId>())
  for corner, meeting in blocks {
    for block in meeting { along[block].push(corner) }
  }

  for block in 0..along.size {
    edit corners = along[block]
    corners.sort_by(corner => Int(end_of(town, block, blocks[corner])))
    while corners.size < 2 {
      has_high_end = corners is [only] and end_of(town, block, blocks[only]) == :high
      corners.insert(if has_high_end { 0 } else { corners.size }, blocks.size)
      blocks.push([block])
    }
  }

  Corners { blocks, along }
}

pub fn Corners.low_end(self, block: BlockId) -> CornerId { @along[block][0] }

pub fn Corners.high_end(self, block: BlockId) -> CornerId {
  @along[block].last() else panic("a block has two ends")
}

type End = low | unknown | high

// A block's low end is where it meets the lower numbers of its own street.
fn end_of(town: Town, block: BlockId, meeting: [BlockId]) -> End {
  own = town.blocks[block]
  for other in meeting {
    if other == block or town.blocks[other].street != own.street { continue }
    return if town.blocks[other].low < own.low { :low } else { :high }
  }

  :unknown
}

// Several lines can describe one corner, by repeating part of it or by listing it a pair at a time.
fn distinct_corners(town: Town) -> List<List<BlockId>> {
  lines = town.junctions.map(junction => junction.blocks())
  pairs = Set.of(lines.filter(line => line.size == 2))
  var corners = List<List<BlockId>>()
  for line in lines {
    corner = if line.size == 2 { widened(line, pairs) } else { line }
    if corners.any(other => contains_all(other, corner)) { continue }
    corners.retain(other => not contains_all(corner, other))
    corners.push(corner)
  }

  corners
}

// Adds each block that's paired with all of those in the corner.
fn widened(take corner: List<BlockId>, pairs: Set<List<BlockId>>) -> List<BlockId> {
  for pair in pairs {
    if not pair.has(corner[0]) { continue }
    for block in pair {
      if corner.all(other => pairs.has([min(block, other), max(block, other)])) {
        corner.push(block)
      }
    }
  }

  corner
}

fn contains_all(whole: [BlockId], part: [BlockId]) -> Bool { part.all(block => whole.has(block)) }
