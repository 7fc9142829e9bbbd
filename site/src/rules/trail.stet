// The steps that a walk has taken so far, and where it has got to. It can only move along the block
// that it's on, or turn at a corner, so no walk can jump or cross a barrier.
import ./block { BlockId }
import ./corners { CornerId }
import ./door { Side }
import ./step { Step, Stretch, times_walked }
import ./town { Town }
import ./way {
  Spot, corners_of, finish_of, is_detour, is_unbroken, leads, start_of, turning_is_safe,
}

pub type Trail {
  pub readonly town: read Town,
  pub readonly territory: [BlockId],
  pub readonly steps: List<Step> = [],
  pub readonly here: Spot,
  // The way here from the end of the last step.
  approach: List<Stretch> = [],
}
  claim @territory.has(@here.block) and corners_of(@town, @here.block).has(@here.corner)
  claim every step in @steps { @territory.has(step.block) }
  claim is_unbroken(@town, @territory, @steps) and is_detour(@town, @territory, @approach)
  claim if @steps.last() is some(last) { leads(@town, finish_of(@town, last), @approach, @here) }

pub fn Trail.new(town: Town, territory: [BlockId], first: Step) -> Trail {
  proved require territory.has(first.block)

  Trail { town, territory, here: Spot { block: first.block, corner: first.from(town) } }
}

// The trail is at the corner already, or that's along a block with a turning between its ends.
pub spec fn Trail.can_go_to(self, corner: CornerId) -> Bool {
  along = corners_of(@town, @here.block)
  corner == @here.corner or (along.has(corner) and along.size > 2)
}

// Goes to another corner of this block, without leafleting.
pub fn Trail.go_to(edit self, corner: CornerId) {
  proved require @can_go_to(corner)

  if corner == @here.corner { return }
  @approach.push(Stretch { block: @here.block, from: @here.corner, to: corner })
  @here.corner = corner
}

pub fn Trail.turn_onto(edit self, next: BlockId) {
  proved require @territory.has(next) and corners_of(@town, next).has(@here.corner)
  proved require @town.is_turning(@here.block, @here.corner, next)

  proof turning_is_safe(@town, @here.block, @here.corner, next)
  @here.block = next
}

// Leaflets one side of this block.
pub fn Trail.walk_side(edit self, side: Side) {
  proved require @can_go_to(start_of(@town, Step { block: @here.block, side }).corner)
  claim every block: BlockId {
    every other: Side {
      times_walked(@steps, block, other)
        == times_walked(old @steps, block, other) + Int(block == @here.block and other == side)
    }
  }

  var step = Step { block: @here.block, side }
  @go_to(step.from(@town))
  step.approach = replace(edit @approach, [])
  @here.corner = step.to(@town)
  @steps.push(step)
}
