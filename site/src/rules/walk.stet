// Puts a territory in walking order. The walk goes out along one side of a street as far as the
// territory does, and comes back along the other, taking each side street in the same way as it
// passes. So it covers each side of each block once, and ends where it began.
import ./block { BlockId }
import ./corners { CornerId }
import ./door { Side }
import ./town { Town }

// One side of one block. Odd sides are walked up the numbers, and even sides down.
pub data Step { block: BlockId, side: Side }

pub fn Step.from(self, town: Town) -> CornerId {
  if @side == :odd { town.corners.low_end(@block) } else { town.corners.high_end(@block) }
}

pub fn Step.to(self, town: Town) -> CornerId { @opposite().from(town) }

fn Step.opposite(self) -> Step {
  Step { block: @block, side: if @side == :odd { :even } else { :odd } }
}

pub fn walk(town: Town, territory: [BlockId]) -> List<Step> {
  claim every step in result { territory.has(step.block) }

  var walker = Walker { territory }
  start = first_block(town, territory) else return []
  walker.walk_street(town, Step { block: start, side: :odd })
  walker.steps
}

// The walk starts at the bottom of the territory's longest street.
fn first_block(town: Town, territory: [BlockId]) -> BlockId? {
  territory.min_by(block => {
    own = town.blocks[block]
    (-territory.count(other => town.blocks[other].street == own.street), own.low, block)
  })
}

type Walker { territory: List<BlockId>, begun: Set<BlockId> = Set(), steps: List<Step> = [] }
  claim every step in @steps { @territory.has(step.block) }

// Walks a block out and back, and on the way all that can be reached from it.
fn Walker.walk_street(edit self, town: Town, out: Step) {
  proved require @territory.has(out.block)
  claim @territory == old @territory

  @begun.add(out.block)
  var run: List<Step> = [out], last = out
  while @straight_on(town, last) is some(next) {
    @begun.add(next.block)
    run.push(next)
    last = next
  }

  @steps.extend(run)
  for step in reverse run {
    along = town.corners.along[step.block]
    for corner in if step.side == :odd { along.reversed() } else { along } {
      if corner != step.from(town) { @walk_turnings(town, step.block, corner) }
    }

    @steps.push(step.opposite())
    @walk_turnings(town, step.block, step.from(town))
  }
}

fn Walker.walk_turnings(edit self, town: Town, block: BlockId, corner: CornerId) {
  claim @territory == old @territory

  while @ways_on(town, block, corner).first() is some(step) { @walk_street(town, step) }
}

fn Walker.straight_on(self, town: Town, last: Step) -> Step? {
  street = town.blocks[last.block].street
  @ways_on(town, last.block, last.to(town))
    .first_where(step => town.blocks[step.block].street == street)
}

// The first step along each block that's still to do, and can be reached from this one's corner.
fn Walker.ways_on(self, town: Town, block: BlockId, corner: CornerId) -> List<Step> {
  claim every step in result { @territory.has(step.block) }

  town.corners.blocks[corner]
    .filter(
      next => not @begun.has(next) and town.neighbors[block].has(next) and @territory.has(next)
    )
    .map(next => Step {
      block: next,
      side: if corner == town.corners.high_end(next) { :even } else { :odd },
    })
}
