// What it means for a walk to go from step to step without a jump, and without crossing a barrier.
import ./block { BlockId }
import ./corners { CornerId, is_one_corner }
import ./meeting { are_barred, leads_round }
import ./step { Step, Stretch }
import ./town { Town }

// Where a volunteer stands: on a block, at one of its corners.
pub data Spot { block: BlockId, corner: CornerId }

pub spec fn corners_of(town: Town, block: BlockId) -> [CornerId] {
  town.corners.along.get(block) else []
}

pub spec fn start_of(town: Town, step: Step) -> Spot {
  along = corners_of(town, step.block)
  Spot {
    block: step.block,
    corner: (if step.side == :odd { along.first() } else { along.last() }) else 0,
  }
}

pub spec fn finish_of(town: Town, step: Step) -> Spot {
  along = corners_of(town, step.block)
  Spot {
    block: step.block,
    corner: (if step.side == :odd { along.last() } else { along.first() }) else 0,
  }
}

// The spots are at one corner, and on the same side of every barrier there.
pub spec fn are_together(town: Town, a: Spot, b: Spot) -> Bool {
  opaque

  here = town.corners.blocks.get(a.corner) else return false
  (a.block == b.block or not are_barred(town.junctions, a.block, b.block))
    and a.corner == b.corner
    and here.has(a.block)
    and here.has(b.block)
    and every far in here {
      are_barred(town.junctions, a.block, far) == are_barred(town.junctions, b.block, far)
    }
}

// The stretches lead from one spot to the other, each beginning where the last one ended.
pub spec fn leads(town: Town, from: Spot, way: [Stretch], to: Spot) -> Bool {
  last = way.last() else return are_together(town, from, to)
  are_together(town, Spot { block: last.block, corner: last.to }, to)
    and leads(town, from, way[..way.size - 1], Spot { block: last.block, corner: last.from })
}

// The way keeps to those of the territory's blocks that have a turning between their ends.
pub spec fn is_detour(town: Town, territory: [BlockId], way: [Stretch]) -> Bool {
  every stretch in way {
    territory.has(stretch.block) and corners_of(town, stretch.block).size > 2
  }
}

// Each step begins where the one before it ended, or else its approach leads from there.
pub spec fn is_unbroken(town: Town, territory: [BlockId], steps: [Step]) -> Bool {
  opaque

  (every step in steps { is_detour(town, territory, step.approach) })
    and every at in 1..steps.size {
      leads(town, finish_of(town, steps[at - 1]), steps[at].approach, start_of(town, steps[at]))
    }
}

// Turning onto a block that this one meets never takes a volunteer across a barrier.
pub proof fn turning_is_safe(town: Town, block: BlockId, corner: CornerId, next: BlockId) {
  require town.is_turning(block, corner, next)
  claim are_together(town, Spot { block, corner }, Spot { block: next, corner })

  // Any third block here shares a corner with these two, so a barrier parts it from both or
  // neither.
  prove is_one_corner(town.junctions, town.corners.blocks[corner])
  prove not leads_round(town.junctions, block, next)
    and not leads_round(town.junctions, next, block)
}
