// Works out the shapes that the maps draw.
import ../rules/block { BlockId }
import ../rules/corners { CornerId }
import ../rules/door { Door, Side }
import ../rules/step { Step, Stretch }
import ../rules/stop
import ../rules/street_list { Junction }
import ../rules/town { Town }
import ./point { Frame, Point }
import ./road { Road }

pub fn view_box(frame: Frame) -> Text { "{coordinates(frame.corner)} {coordinates(frame.size)}" }

// Returns the SVG path through these points.
pub fn path(points: [Point]) -> Text { "M{points.map(coordinates).join("L")}" }

fn coordinates(place: Point) -> Text { "{place.x.to_fixed(1)} {place.y.to_fixed(1)}" }

// A block's color only runs into a corner where its territory carries on from there.
pub fn painted(town: Town, road: Road, block: BlockId, territory: [BlockId]) -> Text {
  gaps = [town.corners.low_end(block), town.corners.high_end(block)].map(corner => {
    carries_on = town.corners.blocks[corner].any(
      other => territory.has(other) and town.neighbors[block].has(other)
    )
    if carries_on or town.corners.blocks[corner].size == 1 { 0.0 } else { 0.17 }
  })

  path(road.between(gaps[0], 1.0 - gaps[1]))
}

// Returns a rectangle for each building on a block. One with apartments reaches further back.
pub fn buildings(road: Road, doors: [Door]) -> Text {
  var shapes = ""
  for side in Side.all {
    on_side = doors.filter(door => door.building.side() == side)
    stops = stop.stops(on_side.sorted_by(door => (door.building.number, door.building.suffix[..])))
    slot = 0.52 / F64(max(stops.size, 1))
    outward = if side == :odd { 1.0 } else { -1.0 }
    for at, it in stops {
      (middle, half) = (0.24 + slot * (F64(at) + 0.5), min(0.37 * slot, 0.03))
      back = 18.0 + min(F64(it.units.size), 36.0) * 0.55
      outline = [(-half, 13.0), (half, 13.0), (half, back), (-half, back)]
      shapes.add(path(outline.map(((along, out)) => road.at(middle + along, outward * out))) + "Z")
    }
  }

  shapes
}

// The packet's number goes on whichever of its block ends is nearest its middle. `inset` is how
// far along the block that is, as a share of it.
pub fn badge_place(roads: [Road], territory: [BlockId], inset: F64) -> Point? {
  middle = point.middle(territory.map(block => roads[block].at(0.5)))
  territory
    .flat_map(block => [roads[block].at(inset), roads[block].at(1.0 - inset)])
    .min_by(place => place.minus(middle).length())
}

pub data Barrier { name: Text, block: BlockId, across: List<Point> }

// Draws a bar across each block that a barrier shuts off from the larger side of its junction.
pub fn barriers(town: Town, roads: [Road]) -> List<Barrier> {
  var bars = List<Barrier>()
  for junction in town.junctions {
    name: Text = if junction.name.is_empty() { "Barrier" } else { junction.name }
    for block in junction.sides.sorted_by(side => -side.size)[1..].flatten() {
      share = if is_at(junction, town, town.corners.low_end(block)) { 0.13 } else { 0.87 }
      bars.push(Barrier {
        name,
        block,
        across: [roads[block].at(share, -16.0), roads[block].at(share, 16.0)],
      })
    }
  }

  bars
}

fn is_at(junction: Junction, town: Town, corner: CornerId) -> Bool {
  junction.blocks().all(block => town.corners.blocks[corner].has(block))
}

// The walk is drawn along the curb, just outside the road.
const curb = 10.0

pub fn route(town: Town, roads: [Road], steps: [Step]) -> Text {
  path(
    steps.flat_map(
      step => step.approach.flat_map(stretch => points_along(town, roads, stretch))
        + [0.15, 0.5, 0.85].map(share => roads[step.block].beside(step.side, share, curb))
    )
  )
}

// A stretch is on neither side, so it's drawn down the middle of the road. Like a step, it stops
// short of the block's ends, where a barrier may be drawn.
fn points_along(town: Town, roads: [Road], stretch: Stretch) -> List<Point> {
  along = town.corners.along[stretch.block]
  from = along.find(stretch.from) else panic("a stretch begins on its block")
  to = along.find(stretch.to) else panic("a stretch ends on its block")
  passed = List.filled_by((to - from).abs() + 1, count => if from < to {
    from + count
  } else {
    from - count
  })

  passed.map(at => roads[stretch.block].at((F64(at) / F64(along.size - 1)).clamp(0.15, 0.85)))
}

// Returns an arrowhead for each step, which points the way that it's walked.
pub fn arrows(roads: [Road], steps: [Step]) -> Text {
  outline = [(0.72, -3.2), (0.8, 0.0), (0.72, 3.2)]
  steps
    .map(step => {
      path(outline.map(((share, out)) => roads[step.block].beside(step.side, share, curb + out)))
        + "Z"
    })
    .join("")
}
