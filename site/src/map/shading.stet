// Chooses each packet's color, by its position in the palette.
import ../rules/block { BlockId }
import ../rules/town { Town }

// The palette has this many colors that were picked by hand. Those after them are harder to tell
// apart, and so are a last resort.
pub const usual_shades = 12

pub fn repeating(packets: Size) -> List<Size> { List.filled_by(packets, at => at % usual_shades) }

// Packets that meet never match, and nor do those that face each other across a barrier. A packet's
// shade depends only on those before it, so a late one changes no other.
pub fn distinct(town: Town, territories: [List<BlockId>]) -> List<Size> {
  var shades = List<Size>()
  for at, territory in territories {
    nearby = Set.of(territory.flat_map(block => touching(town, block)))
    var used = Set<Size>()
    for earlier in 0..at {
      if territories[earlier].any(block => nearby.has(block)) { used.add(shades[earlier]) }
    }

    shades.push(unused(used, at))
  }

  shades
}

fn touching(town: Town, block: BlockId) -> List<BlockId> {
  town.corners.along[block].flat_map(corner => town.corners.blocks[corner])
}

fn unused(used: Set<Size>, packet: Size) -> Size {
  for step in 0..usual_shades {
    shade = (packet + step) % usual_shades
    if not used.has(shade) { return shade }
  }

  var spare: Size = usual_shades
  while used.has(spare) { spare += 1 }

  spare
}
