// The line that each block follows on the map, in the drawing's pixels.
import ../rules/door { Side }
import ../rules/town { Town }
import ./layout
import ./point { Point }

const block_length = 100.0
const bow = 42.0

// The points run from the block's low numbers to its high ones.
pub data Road { points: List<Point> } where points.size >= 2

pub fn roads(town: Town) -> List<Road> {
  places = layout.place_corners(town)
  var all = List<Road>(), drawn = Map<List<Size>, Int>()
  for along in town.corners.along {
    edit earlier = drawn.get_or_insert(along.sorted(), 0)
    straight = Road { points: along.map(corner => places[corner].times(block_length)) }
    all.push(if earlier == 0 { straight } else { straight.bowed(bow * F64(earlier)) })
    earlier += 1
  }

  all
}

// A crescent shares both its corners with another block, so it has to bend to be seen.
fn Road.bowed(self, offset: F64) -> Road {
  Road { points: [@at(0.0), @at(0.15, offset), @at(0.85, offset), @at(1.0)] }
}

// The point that's this share of the way along, and `offset` pixels toward the odd side.
pub fn Road.at(self, share: F64, offset: F64 = 0.0) -> Point {
  progress = share * F64(@points.size - 1)
  stretch = progress.floor().to_int_clamped(0, @points.size - 2)
  way = @points[stretch + 1].minus(@points[stretch])
  sideways = Point { x: -way.y, y: way.x }.with_length(offset)
  @points[stretch].plus(way.times(progress - F64(stretch))).plus(sideways)
}

// The same for someone walking one side, who goes up the odd side and down the even.
pub fn Road.beside(self, side: Side, share: F64, offset: F64) -> Point {
  if side == :odd { @at(share, offset) } else { @at(1.0 - share, -offset) }
}

// The road with a little taken off each end.
pub fn Road.between(self, from: F64, to: F64) -> List<Point> {
  var points: List<Point> = [@at(from)]
  points.extend(@points[1..@points.size - 1])
  points.push(@at(to))
  points
}

// The slope of the road's middle in degrees, for a label that's never upside down.
pub fn Road.label_angle(self) -> F64 {
  degrees = @at(0.55).minus(@at(0.45)).angle().to_degrees()
  if degrees > 80.0 {
    degrees - 180.0
  } else if degrees < -100.0 {
    degrees + 180.0
  } else {
    degrees
  }
}
