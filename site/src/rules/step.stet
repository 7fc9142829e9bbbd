// One step of a walk, which becomes a leg on a sheet.
import ./block { BlockId }
import ./corners { CornerId }
import ./door { Side }
import ./town { Town }

// A part of a block that's walked only to get somewhere.
pub data Stretch { block: BlockId, from: CornerId, to: CornerId }

// One side of one block. Odd sides are walked up the numbers, and even sides down.
pub data Step {
  block: BlockId,
  side: Side,
  // The way here from the end of the step before. It's only needed for a turning in the middle of a
  // block, since the lists don't say between which houses that is.
  approach: List<Stretch> = [],
}

pub fn Step.from(self, town: Town) -> CornerId {
  if @side == :odd { town.corners.low_end(@block) } else { town.corners.high_end(@block) }
}

pub fn Step.to(self, town: Town) -> CornerId { @opposite().from(town) }

pub fn Step.opposite(self) -> Step {
  Step { block: @block, side: if @side == :odd { :even } else { :odd } }
}

pub spec fn times_walked(steps: [Step], block: BlockId, side: Side) -> Int {
  steps.count(step => step.block == block and step.side == side)
}
