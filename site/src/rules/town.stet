// Says which blocks a volunteer can walk between.
import ./block { Block, BlockId }
import ./closure { Bars, Closure, are_bars_of }
import ./corners { CornerId, Corners }
import ./door { Building }
import ./line { Line }
import ./meeting { is_open, meet, parts }
import ./street_list { Junction, StreetList }

pub type Town {
  pub readonly blocks: List<Block>,
  pub readonly junctions: List<Junction>,
  // The lines with a side that's closed because it contradicts a barrier.
  pub readonly overruled: List<(Line, Closure)>,
  pub readonly neighbors: List<List<BlockId>>,
  pub readonly corners: Corners,
}
  claim @neighbors.size == @blocks.size and @corners.along.size == @blocks.size
  claim @corners.match_lines(@junctions)
  // A block's neighbors are all the blocks that it meets, and no others.
  claim every a, others in @neighbors {
    every b: BlockId { others.has(b) == (a != b and meet(@junctions, a, b)) }
  }

pub fn Town.new(list: StreetList) -> Town {
  claim result.blocks == list.blocks and identical(result.junctions, list.junctions)

  // Nothing is closed without a warning.
  claim every junction in list.junctions {
    every side in junction.sides {
      is_open(list.junctions, side) or any entry in result.overruled { entry.0 == junction.line }
    }
  }

  bars = closure.bars_of(list.junctions)
  var overruled = List<(Line, Closure)>()
  for junction in list.junctions {
    for side in junction.sides {
      if closure.of_side(list.junctions, bars, side) is some(why) {
        overruled.push((junction.line, why))
      }
    }
  }

  neighbors = List.filled_by(list.blocks.size, block => neighbors_of(list.junctions, bars, block))
  Town {
    blocks: list.blocks,
    junctions: list.junctions,
    overruled,
    neighbors,
    corners: Corners(list),
  }
}

fn neighbors_of(junctions: [Junction], bars: Bars, block: BlockId) -> List<BlockId> {
  proved require are_bars_of(bars, junctions)
  claim every other: BlockId {
    result.has(other) == (other != block and meet(junctions, block, other))
  }

  var found = List<BlockId>()
  for at, junction in junctions {
    for side in junction.sides {
      invariant every other in found { other != block and meet(junctions, block, other) }
      invariant every done in junctions[..at] {
        every earlier in done.sides { has_all_met(found, junctions, earlier, block) }
      }

      if side.has(block) and closure.of_side(junctions, bars, side) is none {
        found.append(side.filter(other => other != block and not found.has(other)))
      }
    }
  }

  found
}

// If the side is open and has the block, its other blocks have all been found.
spec fn has_all_met(
  found: [BlockId],
  junctions: [Junction],
  side: [BlockId],
  block: BlockId,
) -> Bool {
  if side.has(block) and is_open(junctions, side) {
    every other in side { other == block or found.has(other) }
  }
}

// One can turn from a block onto the next at this corner.
pub spec fn Town.is_turning(self, block: BlockId, corner: CornerId, next: BlockId) -> Bool {
  here = @corners.blocks.get(corner) else return false
  here.has(block) and here.has(next) and block != next and meet(@junctions, block, next)
}

pub proof fn blocks_meet_at_a_corner(town: Town, block: BlockId, next: BlockId) {
  require block < town.blocks.size and block != next and meet(town.junctions, block, next)
  claim any corner in town.corners.along[block] { town.is_turning(block, corner, next) }
}

// Two blocks that a barrier parts, and a third that they both meet.
pub data WayRound { near: BlockId, far: BlockId, third: BlockId }

spec fn Town.leads_round(self, barrier: Junction, way: WayRound) -> Bool {
  WayRound { near, far, third } = way
  near != far
    and third != near
    and third != far
    and parts(barrier, near, far)
    and meet(@junctions, near, third)
    and meet(@junctions, far, third)
}

// That may be a real triangle of streets, or one corner that was written on two lines.
pub fn Town.way_round(self, barrier: Junction) -> WayRound? {
  claim match result {
    some(way) => @leads_round(barrier, way)
    none => every way: WayRound { not @leads_round(barrier, way) }
  }

  bars = closure.bars_at(barrier)
  for at, (near, far) in bars {
    invariant every way: WayRound {
      not (bars[..at].has((way.near, way.far)) and @leads_round(barrier, way))
    }

    third = @neighbors[near].first_where(block => @neighbors[far].has(block)) else continue
    if near != far { return WayRound { near, far, third } }
  }

  none
}

pub fn Town.block_of(self, building: Building) -> BlockId? {
  @blocks.find_where(block => block.holds(building))
}
