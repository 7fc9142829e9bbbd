// Puts a territory in walking order. The walk goes out along one side of a street as far as the
// territory does, and comes back along the other, taking each side street in the same way as it
// passes. So it covers each side of each block once.
import ./block { BlockId }
import ./corners { CornerId }
import ./door { Side }
import ./meeting { meet }
import ./step { Step, times_walked }
import ./territory { all_or_none, is_connected }
import ./town { Town, blocks_meet_at_a_corner }
import ./trail { Trail }
import ./way { corners_of, is_unbroken, start_of }

// The steps take each side of each of the territory's blocks once, and no other block.
pub spec fn covers(steps: [Step], territory: [BlockId]) -> Bool {
  (every step in steps { territory.has(step.block) }) and every block in territory {
    every side: Side { times_walked(steps, block, side) == 1 }
  }
}

pub fn walk(town: Town, territory: [BlockId]) -> List<Step> {
  proved require is_connected(town, territory)
  claim covers(result, territory) and is_unbroken(town, territory, result)

  start = first_block(town, territory) else return []
  first = Step { block: start, side: :odd }
  var walker = Walker { trail: Trail(town, territory, first) }
  walker.walk_street(first)
  spec begun = territory.filter(block => walker.begun.has(block))
  prove every block in begun { walker.has_begun_round(block) }
  prove every block in territory { begun.has(block) == walker.begun.has(block) }
  proof all_or_none(town, begun, territory, territory.size)
  walker.trail.steps
}

// The walk starts at the bottom of the territory's longest street.
fn first_block(town: Town, territory: [BlockId]) -> BlockId? {
  territory.min_by(block => {
    own = town.blocks[block]
    (-territory.count(other => town.blocks[other].street == own.street), own.low, block)
  })
}

type Walker { trail: Trail, begun: Set<BlockId> = Set() }

// Since then, the walker has done both sides of each block that it began, and begun all that meet
// them.
spec fn Walker.has_toured_since(self, earlier: Walker) -> Bool {
  identical(@trail.town, earlier.trail.town)
    and @trail.territory == earlier.trail.territory
    and (every block in earlier.begun { @begun.has(block) })
    and (every block in @begun { earlier.begun.has(block) or @has_begun_round(block) })
    and every block: BlockId {
      every side: Side {
        times_walked(@trail.steps, block, side) - times_walked(earlier.trail.steps, block, side)
          == Int(@begun.has(block) and not earlier.begun.has(block))
      }
    }
}

spec fn Walker.has_begun_round(self, block: BlockId) -> Bool {
  every other in @trail.territory {
    @begun.has(other) or not meet(@trail.town.junctions, block, other)
  }
}

// Walks a block out and back, and on the way all that can be reached from it.
fn Walker.walk_street(edit self, out: Step) {
  proved require @trail.here.block == out.block and not @begun.has(out.block)
  proved require @trail.can_go_to(start_of(@trail.town, out).corner)
  claim @has_toured_since(old self) and @begun.has(out.block)
  claim @trail.here.block == out.block and @trail.can_go_to(old @trail.here.corner)

  town = @trail.town
  @begun.add(out.block)
  @trail.walk_side(out.side)
  spec outward = self
  if @straight_on() is some(next) { @walk_turning(out.to(town), next) }

  along = town.corners.along[out.block]
  corners = if out.side == :odd { along.reversed() } else { along }
  for at, corner in corners {
    invariant @has_toured_since(outward)
    invariant @trail.here.block == out.block and @trail.can_go_to(outward.trail.here.corner)
    invariant every done in corners[..at] { done == out.from(town) or @is_done_at(out.block, done) }

    if corner != out.from(town) { @walk_turnings(corner) }
  }

  @trail.walk_side(out.opposite().side)
  spec back = self
  @walk_turnings(out.from(town))
  prove every block: BlockId {
    every side: Side {
      times_walked(back.trail.steps, block, side)
          - times_walked((old self).trail.steps, block, side)
        == Int(back.begun.has(block) and not (old self).begun.has(block))
    }
  }

  // Whatever meets this block does so at one of its corners, and each of those is done.
  prove every corner in along { @is_done_at(out.block, corner) }
  prove every next in @trail.territory {
    @begun.has(next) or not meet(@trail.town.junctions, out.block, next)
  } by {
    if out.block != next and meet(@trail.town.junctions, out.block, next) {
      blocks_meet_at_a_corner(@trail.town, out.block, next)
    }
  }
}

// There's no way on from this corner of the block.
spec fn Walker.is_done_at(self, block: BlockId, corner: CornerId) -> Bool {
  every next in @trail.territory {
    @begun.has(next) or not @trail.town.is_turning(block, corner, next)
  }
}

fn Walker.walk_turnings(edit self, corner: CornerId) {
  proved require @trail.can_go_to(corner)
  claim @has_toured_since(old self) and @is_done_at(@trail.here.block, corner)
  claim @trail.here.block == old @trail.here.block and @trail.can_go_to(corner)

  while @ways_on(corner).first() is some(step) {
    invariant @has_toured_since(old self)

    @walk_turning(corner, step)
  }
}

// Turns off this block at the corner, walks all that lies that way, and comes back to the corner.
fn Walker.walk_turning(edit self, corner: CornerId, first: Step) {
  proved require @trail.can_go_to(corner) and @is_way_on(corner, first)
  claim @has_toured_since(old self)
  claim @trail.here.block == old @trail.here.block and @trail.here.corner == corner

  block = @trail.here.block
  @trail.go_to(corner)
  @trail.turn_onto(first.block)
  @walk_street(first)
  @trail.go_to(corner)
  @trail.turn_onto(block)
}

// The step is on a block that's still to do, and is entered at its start if that's at the corner.
spec fn Walker.is_way_on(self, corner: CornerId, step: Step) -> Bool {
  @trail.territory.has(step.block)
    and not @begun.has(step.block)
    and @trail.town.is_turning(@trail.here.block, corner, step.block)
    and corners_of(@trail.town, step.block).has(corner)
    and (start_of(@trail.town, step).corner == corner
      or corners_of(@trail.town, step.block).size > 2)
}

fn Walker.straight_on(self) -> Step? {
  blocks = @trail.town.blocks
  @ways_on(@trail.here.corner)
    .first_where(step => blocks[step.block].street == blocks[@trail.here.block].street)
}

// The first step along each block that's still to do, and can be reached from this one's corner.
fn Walker.ways_on(self, corner: CornerId) -> List<Step> {
  proved require @trail.can_go_to(corner)
  claim every step in result { @is_way_on(corner, step) }
  claim if result.is_empty() { @is_done_at(@trail.here.block, corner) }

  town = @trail.town
  neighbors = town.neighbors[@trail.here.block]
  town.corners.blocks[corner]
    .filter(next => neighbors.has(next) and not @begun.has(next) and @trail.territory.has(next))
    .map(next => Step {
      block: next,
      side: if corner == town.corners.high_end(next) { :even } else { :odd },
    })
}
