// Chooses how much of the town a map shows, so that its edge never cuts a street's name.
import ../rules/block { BlockId }
import ../rules/town { Town }
import ./point { Frame, Point }
import ./road { Road }

// The font size of a street's name.
pub const name_size = 8.5

// A printed sheet's map is at least this many times as wide as it's high.
const paper_shape = 2.4

// The frame holds the names of the map's own blocks, and of those in `named_nearby`.
pub data Framing { frame: Frame, named_nearby: List<BlockId> }

// A nearby block is named only if there's room on paper without shrinking the map.
pub fn Framing.new(
  town: Town,
  roads: [Road],
  own: [BlockId],
  nearby: [BlockId],
  margin: F64,
) -> Framing {
  streets = Frame.around(own.flat_map(block => roads[block].points), margin)
  least = streets.grown_to(own.flat_map(block => name_outline(town, roads, block)))
  paper = least.with_shape(paper_shape)

  var framing = Framing { frame: least, named_nearby: [] }
  for block in Set.of(nearby) {
    outline = name_outline(town, roads, block)
    if own.has(block) or not outline.all(corner => paper.holds(corner)) { continue }
    framing.frame = framing.frame.grown_to(outline)
    framing.named_nearby.push(block)
  }

  framing
}

// Returns the corners of a box around a block's name, with a little to spare.
fn name_outline(town: Town, roads: [Road], block: BlockId) -> List<Point> {
  width = name_size * town.blocks[block].street.char_list().sum(widest)
  (along, across) = (width / 2.0 + 2.0, name_size)
  angle = roads[block].label_angle().to_radians()
  [(-along, -across), (along, -across), (along, across), (-along, across)].map(
    ((x, y)) => roads[block].at(0.5).plus(Point { x, y }.rotated(angle))
  )
}

// The font is the reader's own, so these are shares of its size that a wide, bold one stays within.
table widest(letter: Char) -> F64 {
  'm' or 'w'                    => 1.15
  'a'..='z' or '0'..='9' or ' ' => 0.72
  else                          => 1.15
}
