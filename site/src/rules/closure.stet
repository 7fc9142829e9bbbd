// Finds the sides of junctions that contradict a barrier, and so are closed.
import ./block { BlockId }
import ./meeting { are_barred, are_paired, is_open, parts, share_a_corner }
import ./street_list { Junction }

pub table Closure     | reason: Str {
  joins_barred_blocks | "it joins blocks that a barrier parts. Put a | between its sides"
  leads_round_barrier | "it leads round a barrier at its corner. Write that corner on one line"
}

// Each block that has a barrier, with a block across it.
pub type Bars = Set<(BlockId, BlockId)>

pub spec fn are_bars_of(bars: Bars, junctions: [Junction]) -> Bool {
  opaque

  every a: BlockId {
    every b: BlockId { bars.has((a, b)) == are_barred(junctions, a, b) }
  }
}

pub fn bars_of(junctions: [Junction]) -> Bars {
  claim are_bars_of(result, junctions)

  Set.of(junctions.flat_map(junction => bars_at(junction)))
}

pub fn bars_at(junction: Junction) -> List<(BlockId, BlockId)> {
  claim every a: BlockId {
    every b: BlockId { result.has((a, b)) == parts(junction, a, b) }
  }

  blocks = junction.blocks()
  var bars = List<(BlockId, BlockId)>()
  for at, a in blocks {
    invariant every pair in bars { parts(junction, pair.0, pair.1) }
    invariant every near in blocks[..at] {
      every far in blocks { bars.has((near, far)) or not parts(junction, near, far) }
    }

    for b in blocks {
      if has_barrier_between(junction, a, b) { bars.push((a, b)) }
    }
  }

  bars
}

fn has_barrier_between(junction: Junction, a: BlockId, b: BlockId) -> Bool {
  claim result == parts(junction, a, b)

  for i, near in junction.sides {
    for j, far in junction.sides {
      if i != j and near.has(a) and far.has(b) { return true }
    }
  }

  false
}

// Returns why this side of a junction is closed, or none if it's open.
pub fn of_side(junctions: [Junction], bars: Bars, side: [BlockId]) -> Closure? {
  proved require are_bars_of(bars, junctions)
  claim (result is none) == is_open(junctions, side)

  if side.any(a => side.any(b => bars.has((a, b)))) { return :joins_barred_blocks }
  has_way_round = bars.any(
    ((near, far)) => side.has(near)
      and side.any(
        other => not bars.has((other, far)) and is_one_corner(junctions, near, other, far)
      )
  )

  if has_way_round { :leads_round_barrier } else { none }
}

fn is_one_corner(junctions: [Junction], a: BlockId, b: BlockId, c: BlockId) -> Bool {
  claim result == share_a_corner(junctions, a, b, c)

  junctions.any(junction => junction.has(a) and junction.has(b) and junction.has(c))
    or (has_pair(junctions, a, b) and has_pair(junctions, b, c) and has_pair(junctions, a, c))
}

fn has_pair(junctions: [Junction], a: BlockId, b: BlockId) -> Bool {
  claim result == are_paired(junctions, a, b)

  junctions.any(
    junction => junction.has(a)
      and junction.has(b)
      and junction.sides.all(side => side.all(block => block == a or block == b))
  )
}
