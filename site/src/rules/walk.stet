// Puts a territory in walking order. The walk goes out along one side of a street as far as the
// territory does, and comes back along the other, taking each side street in the same way as it
// passes. So it covers each side of each block once, and ends where it began.
import ./block { BlockId }
import ./corners { CornerId }
import ./door { Side }
import ./meeting { meet }
import ./territory { all_or_none, is_connected }
import ./town { Town, blocks_meet_at_a_corner }

// One side of one block. Odd sides are walked up the numbers, and even sides down.
pub data Step { block: BlockId, side: Side }

pub fn Step.from(self, town: Town) -> CornerId {
  if @side == :odd { town.corners.low_end(@block) } else { town.corners.high_end(@block) }
}

pub fn Step.to(self, town: Town) -> CornerId { @opposite().from(town) }

fn Step.opposite(self) -> Step {
  Step { block: @block, side: if @side == :odd { :even } else { :odd } }
}

spec fn times_walked(steps: [Step], block: BlockId, side: Side) -> Int {
  steps.count(step => step.block == block and step.side == side)
}

// The steps take each side of each of the territory's blocks once, and no other block.
pub spec fn covers(steps: [Step], territory: [BlockId]) -> Bool {
  (every step in steps { territory.has(step.block) }) and every block in territory {
    every side: Side { times_walked(steps, block, side) == 1 }
  }
}

pub fn walk(town: Town, territory: [BlockId]) -> List<Step> {
  proved require is_connected(town, territory)
  claim covers(result, territory)

  var walker = Walker { town, territory }
  start = first_block(town, territory) else return []
  walker.walk_street(Step { block: start, side: :odd })
  proof all_or_none(
    town,
    territory.filter(block => walker.begun.has(block)),
    territory,
    territory.size,
  )
  walker.steps
}

// The walk starts at the bottom of the territory's longest street.
fn first_block(town: Town, territory: [BlockId]) -> BlockId? {
  territory.min_by(block => {
    own = town.blocks[block]
    (-territory.count(other => town.blocks[other].street == own.street), own.low, block)
  })
}

type Walker {
  town: read Town,
  territory: [BlockId],
  begun: Set<BlockId> = Set(),
  steps: List<Step> = [],
}
  claim every step in @steps { @territory.has(step.block) }

// Since then, the walker has done both sides of each block that it began, and begun all that meet
// them.
spec fn Walker.has_toured_since(self, earlier: Walker) -> Bool {
  identical(@town, earlier.town)
    and @territory == earlier.territory
    and (every block in earlier.begun { @begun.has(block) })
    and (every block in @begun { earlier.begun.has(block) or @has_begun_round(block) })
    and every block: BlockId {
      every side: Side {
        times_walked(@steps, block, side) - times_walked(earlier.steps, block, side)
          == Int(@begun.has(block) and not earlier.begun.has(block))
      }
    }
}

spec fn Walker.has_begun_round(self, block: BlockId) -> Bool {
  every other in @territory { @begun.has(other) or not meet(@town.junctions, block, other) }
}

// Walks a block out and back, and on the way all that can be reached from it.
fn Walker.walk_street(edit self, out: Step) {
  proved require @territory.has(out.block) and not @begun.has(out.block)
  claim @has_toured_since(old self) and @begun.has(out.block)

  @begun.add(out.block)
  @steps.push(out)
  spec outward = self
  if @straight_on(out) is some(next) { @walk_street(next) }

  along = @town.corners.along[out.block]
  corners = if out.side == :odd { along.reversed() } else { along }
  for at, corner in corners {
    invariant @has_toured_since(outward)
    invariant every done in corners[..at] {
      done == out.from(@town) or @is_done_at(out.block, done)
    }

    if corner != out.from(@town) { @walk_turnings(out.block, corner) }
  }

  @steps.push(out.opposite())
  @walk_turnings(out.block, out.from(@town))
  prove every corner in along { @is_done_at(out.block, corner) }
  prove every next in @territory {
    @begun.has(next) or not meet(@town.junctions, out.block, next)
  } by {
    if out.block != next and meet(@town.junctions, out.block, next) {
      blocks_meet_at_a_corner(@town, out.block, next)
    }
  }
}

// There's no way on from this corner of the block.
spec fn Walker.is_done_at(self, block: BlockId, corner: CornerId) -> Bool {
  every next in @territory {
    @begun.has(next) or not @town.is_turning(block, corner, next)
  }
}

fn Walker.walk_turnings(edit self, block: BlockId, corner: CornerId) {
  claim @has_toured_since(old self) and @is_done_at(block, corner)

  while @ways_on(block, corner).first() is some(step) {
    invariant @has_toured_since(old self)

    @walk_street(step)
  }
}

fn Walker.straight_on(self, last: Step) -> Step? {
  street = @town.blocks[last.block].street
  @ways_on(last.block, last.to(@town))
    .first_where(step => @town.blocks[step.block].street == street)
}

// The first step along each block that's still to do, and can be reached from this one's corner.
fn Walker.ways_on(self, block: BlockId, corner: CornerId) -> List<Step> {
  claim every step in result { @territory.has(step.block) and not @begun.has(step.block) }
  claim if result.is_empty() { @is_done_at(block, corner) }

  @town.corners.blocks[corner]
    .filter(
      next => @town.neighbors[block].has(next) and not @begun.has(next) and @territory.has(next)
    )
    .map(next => Step {
      block: next,
      side: if corner == @town.corners.high_end(next) { :even } else { :odd },
    })
}
