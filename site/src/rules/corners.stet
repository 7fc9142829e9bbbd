// Works out where on each block its junctions are, which the list doesn't say. The walking order
// and the map both need that. It has no say in which blocks are connected.
import ./block { Block, BlockId }
import ./meeting { are_paired, names, share_a_corner }
import ./street_list { Junction, StreetList }

pub type CornerId = Size

pub type Corners {
  // The blocks at each corner, on both sides of any barrier. A dead end is a corner with one block.
  pub readonly blocks: List<List<BlockId>>,
  // Each block's corners, from its low numbers to its high ones.
  pub readonly along: List<List<CornerId>>,
}
  claim every block, corners in @along {
    corners.size >= 2 and are_corners_of(@blocks, block, corners)
  }

// These are all the corners that have the block, and no others.
pub spec fn are_corners_of(all: [List<BlockId>], block: BlockId, corners: [CornerId]) -> Bool {
  every corner: CornerId {
    corners.has(corner) == (corner < all.size and all[corner].has(block))
  }
}

// Each line is at some corner, and a corner has only blocks that the lines put together.
pub spec fn Corners.match_lines(self, junctions: [Junction]) -> Bool {
  (every junction in junctions { is_at_a_corner(@blocks, junction) })
    and every corner in @blocks { is_one_corner(junctions, corner) }
}

pub spec fn is_at_a_corner(corners: [List<BlockId>], junction: Junction) -> Bool {
  any corner in corners {
    every block: BlockId {
      if names(junction, block) { corner.has(block) }
    }
  }
}

pub spec fn is_one_corner(junctions: [Junction], corner: [BlockId]) -> Bool {
  every a in corner {
    every b in corner {
      every c in corner { a == b or share_a_corner(junctions, a, b, c) }
    }
  }
}

pub fn Corners.new(list: StreetList) -> Corners {
  claim result.along.size == list.blocks.size and result.match_lines(list.junctions)

  var blocks = distinct_corners(list.junctions), along = List<List<CornerId>>()
  for block in 0..list.blocks.size { along.push(corners_along(list.blocks, block, edit blocks)) }
  Corners { blocks, along }
}

// Returns a block's corners in order, after adding a dead end for each end that has no junction.
fn corners_along(named: [Block], block: BlockId, edit all: List<List<BlockId>>) -> List<CornerId> {
  claim result.size >= 2 and are_corners_of(all, block, result)
  claim all.size >= (old all).size and every corner, meeting in all {
    meeting == if corner < (old all).size { (old all)[corner] } else { [block] }
  }

  var corners = List<CornerId>()
  for corner, meeting in all {
    if meeting.has(block) { corners.push(corner) }
  }

  corners.sort_by(corner => Int(end_of(named, block, all[corner])))
  while corners.size < 2 {
    invariant are_corners_of(all, block, corners)

    has_high_end = corners is [only] and end_of(named, block, all[only]) == :high
    corners.insert(if has_high_end { 0 } else { corners.size }, all.size)
    all.push([block])
  }

  corners
}

pub fn Corners.low_end(self, block: BlockId) -> CornerId { @along[block][0] }

pub fn Corners.high_end(self, block: BlockId) -> CornerId { @along[block][@along[block].size - 1] }

type End = low | unknown | high

// A block's low end is where it meets the lower numbers of its own street.
fn end_of(named: [Block], block: BlockId, meeting: [BlockId]) -> End {
  own = named[block]
  for other in meeting {
    if other == block or named[other].street != own.street { continue }
    return if named[other].low < own.low { :low } else { :high }
  }

  :unknown
}

// Several lines can describe one corner, by repeating part of it or by listing it a pair at a time.
fn distinct_corners(junctions: [Junction]) -> List<List<BlockId>> {
  claim every junction in junctions { is_at_a_corner(result, junction) }
  claim every corner in result { is_one_corner(junctions, corner) }

  pairs = pairs_in(junctions)
  var corners = List<List<BlockId>>()
  for at, junction in junctions {
    invariant every done in junctions[..at] { is_at_a_corner(corners, done) }

    corner = corner_of(junctions, junction, pairs)
    if corners.any(other => contains_all(other, corner)) { continue }
    corners.retain(other => not contains_all(corner, other))
    corners.push(corner)
  }

  corners
}

// The lines that have just two blocks, each with the lower id first.
type Pairs = Set<(BlockId, BlockId)>

fn pairs_in(junctions: [Junction]) -> Pairs {
  claim every pair in result { are_paired(junctions, pair.0, pair.1) }

  var pairs = Pairs()
  for junction in junctions {
    if junction.blocks() is [a, b] { pairs.add((a, b)) }
  }

  pairs
}

// Returns a line's blocks. If it has just two, this adds each block that's paired with all so far.
fn corner_of(junctions: [Junction], junction: Junction, pairs: Pairs) -> List<BlockId> {
  proved require junctions.has(junction)
  proved require every pair in pairs { are_paired(junctions, pair.0, pair.1) }
  claim is_one_corner(junctions, result)
  claim every block: BlockId {
    if names(junction, block) { result.has(block) }
  }

  var corner = junction.blocks()
  if corner.size != 2 { return corner }
  first = corner[0]
  for (a, b) in pairs {
    invariant every one in corner {
      every other in corner { one == other or are_paired(junctions, one, other) }
    }

    if a != first and b != first { continue }
    block = if a == first { b } else { a }
    if corner.all(other => pairs.has((min(block, other), max(block, other)))) { corner.push(block) }
  }

  corner
}

fn contains_all(whole: [BlockId], part: [BlockId]) -> Bool { part.all(block => whole.has(block)) }
