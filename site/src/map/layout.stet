// Gives each corner a place on the map. The lists have no coordinates, so the map is a diagram in
// which a block is about one unit long, and streets run across or down wherever they can.
import graph
import ../rules/town { Town }
import ./point { Frame, Point }
import ./springs { Link }

const dead_end_length = 0.78
const gap_between_pieces = 0.8

pub fn place_corners(town: Town) -> List<Point> {
  links = links_of(town)
  row_width = 1.3 * F64(town.corners.blocks.size).sqrt()
  var points = List.filled(town.corners.blocks.size, Point {}), next = Point {}, bottom = 0.0
  for piece in pieces(town.corners.blocks.size, links) {
    own_links = links.filter_map(link => Link {
      ..link,
      from: try piece.find(link.from),
      to: try piece.find(link.to),
    })

    shape = upright(squared_up(springs.rough_shape(piece.size, own_links), own_links))
    frame = Frame.around(shape)
    if next.x > row_width { next = Point { y: bottom + gap_between_pieces } }
    for at, corner in piece { points[corner] = shape[at].minus(frame.corner).plus(next) }
    bottom = max(bottom, next.y + frame.size.y)
    next.x += frame.size.x + gap_between_pieces
  }

  points
}

fn links_of(town: Town) -> List<Link> {
  var links = List<Link>()
  for block, along in town.corners.along {
    for at in 1..along.size {
      links.push(Link { from: along[at - 1], to: along[at], street: town.blocks[block].street })
    }
  }

  links
}

// Groups the corners that streets join, even across barriers.
fn pieces(corner_count: Size, links: [Link]) -> List<List<Size>> {
  var joined = graph.UnionFind.new(), members = Map<Size, List<Size>>()
  for link in links { _ = joined.union(link.from, link.to) }
  for corner in 0..corner_count { members.get_or_insert(joined.find(corner), []).push(corner) }
  members.values()
}

// Pulls the links onto a grid, unless that would put two corners in the same place.
fn squared_up(rough: [Point], links: [Link]) -> List<Point> {
  aligned = aligned_with_axes(rough, links)
  ways = grid_ways(aligned, links)
  var points = copy aligned
  for _ in 0..150 {
    for at, link in links {
      half_error = span(points, link).minus(ways[at]).times(0.5)
      points[link.from] = points[link.from].plus(half_error)
      points[link.to] = points[link.to].minus(half_error)
    }
  }

  if is_crowded(points) { aligned } else { points }
}

// Multiplying the angles by four makes the four directions of a grid agree, so they can be
// averaged.
fn aligned_with_axes(points: [Point], links: [Link]) -> List<Point> {
  tilts = links.map(link => Point { x: 1.0 }.rotated(4.0 * span(points, link).angle()))
  tilt = point.middle(tilts).angle() / 4.0
  points.map(place => place.rotated(-tilt))
}

// Each link takes its nearest compass direction, unless a straighter one leaves its corner that
// way.
fn grid_ways(points: [Point], links: [Link]) -> List<Point> {
  var ways = links.map(link => span(points, link).with_length(1.0)), used = Set<(Size, Int)>()
  straightest_first =
    List.filled_by(links.size, at => at).sorted_by(at => (ways[at].x * ways[at].y).abs())
  ends = links.flat_map(link => [link.from, link.to])
  for at in straightest_first {
    (link, heading) = (links[at], nearest_heading(ways[at]))
    out = (link.from, heading)
    back = (link.to, (heading + 2) % 4)
    if not used.has(out) and not used.has(back) {
      used.add(out)
      used.add(back)
      ways[at] = compass[heading]
    }

    is_dead_end = [link.from, link.to].any(corner => ends.count(end => end == corner) == 1)
    if is_dead_end { ways[at] = ways[at].times(dead_end_length) }
  }

  ways
}

const compass = [Point { x: 1.0 }, Point { y: 1.0 }, Point { x: -1.0 }, Point { y: -1.0 }]

fn nearest_heading(way: Point) -> Int {
  if way.x.abs() > way.y.abs() {
    return if way.x > 0.0 { 0 } else { 2 }
  }

  if way.y > 0.0 { 1 } else { 3 }
}

// Makes the shape wider than it's tall, with the first corner that was listed toward the top left.
fn upright(points: [Point]) -> List<Point> {
  frame = Frame.around(points)
  first = points[0].minus(point.middle(points))
  points.map(place => {
    x = if first.x > 0.0 { -place.x } else { place.x }
    y = if first.y > 0.0 { -place.y } else { place.y }
    if frame.size.y > frame.size.x { Point { x: y, y: x } } else { Point { x, y } }
  })
}

fn is_crowded(points: [Point]) -> Bool {
  for at, place in points {
    if points[..at].any(other => (other.x - place.x).abs() + (other.y - place.y).abs() < 0.2) {
      return true
    }
  }

  false
}

fn span(points: [Point], link: Link) -> Point { points[link.to].minus(points[link.from]) }
