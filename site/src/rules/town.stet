// Says which blocks a volunteer can walk between.
import ./block { Block, BlockId }
import ./door { Building }
import ./roll { Line }
import ./street_list { Junction, StreetList }

// Some line of the list has these blocks on opposite sides of a barrier.
pub spec fn are_barred(junctions: [Junction], a: BlockId, b: BlockId) -> Bool {
  any junction in junctions {
    any i, near in junction.sides {
      any j, far in junction.sides { i != j and near.has(a) and far.has(b) }
    }
  }
}

// A side that has two barred blocks contradicts the barrier. All of it is closed, or someone could
// get across by way of a third block at the same corner.
spec fn is_open(junctions: [Junction], side: [BlockId]) -> Bool {
  every a in side {
    every b in side { not are_barred(junctions, a, b) }
  }
}

// One can step between these blocks at a supplied junction, without crossing a barrier.
pub spec fn meet(junctions: [Junction], a: BlockId, b: BlockId) -> Bool {
  any junction in junctions {
    any side in junction.sides { side.has(a) and side.has(b) and is_open(junctions, side) }
  }
}

pub type Town {
  pub readonly blocks: List<Block>,
  pub readonly junctions: List<Junction>,
  // The lines with a side that's closed because it contradicts a barrier.
  pub readonly overruled: List<Line>,
  pub readonly neighbors: List<List<BlockId>>,
}
  claim @neighbors.size == @blocks.size
  claim every a, others in @neighbors {
    every b in others { meet(@junctions, a, b) }
  }

pub fn Town.new(list: StreetList) -> Town {
  claim result.blocks == list.blocks and identical(result.junctions, list.junctions)

  var overruled = List<Line>()
  var neighbors = List.filled(list.blocks.size, List<BlockId>())
  for junction in list.junctions {
    for side in junction.sides {
      if list.junctions.any(other => separates(other, side)) {
        overruled.push(junction.line)
        continue
      }

      for a in side {
        for b in side {
          if a != b and not neighbors[a].has(b) { neighbors[a].push(b) }
        }
      }
    }
  }

  Town { blocks: list.blocks, junctions: list.junctions, overruled, neighbors }
}

// Whether the junction has some of these blocks on one side, and some on another.
fn separates(junction: Junction, blocks: [BlockId]) -> Bool {
  for i, near in junction.sides {
    for j, far in junction.sides {
      if i != j and blocks.any(a => near.has(a)) and blocks.any(b => far.has(b)) { return true }
    }
  }

  false
}

pub fn Town.block_of(self, building: Building) -> BlockId? {
  @blocks.find_where(block => block.holds(building))
}
