// Chooses each packet's color, by its position in the palette.
import ../rules/block { BlockId }
import ../rules/meeting { meet }
import ../rules/town { Town, blocks_meet_at_a_corner }

// The palette has this many colors that were picked by hand. Those after them are harder to tell
// apart, and so are a last resort.
pub const usual_shades = 12

pub fn repeating(packets: Size) -> List<Size> { List.filled_by(packets, at => at % usual_shades) }

spec fn are_beside(town: Town, a: [BlockId], b: [BlockId]) -> Bool {
  any block in a {
    any other in b { block != other and meet(town.junctions, block, other) }
  }
}

spec fn are_distinct(town: Town, territories: [List<BlockId>], shades: [Size]) -> Bool {
  shades.size <= territories.size and every later, shade in shades {
    every earlier in 0..later {
      shades[earlier] != shade or not are_beside(town, territories[later], territories[earlier])
    }
  }
}

// Packets that meet never match, and nor do those that face each other across a barrier. A packet's
// shade depends only on those before it, so a late one changes no other.
pub fn distinct(town: Town, territories: [List<BlockId>]) -> List<Size> {
  claim result.size == territories.size and are_distinct(town, territories, result)

  var shades = List<Size>()
  for at, territory in territories {
    nearby = touching(town, territory)
    var used = Set<Size>()
    for earlier in 0..at {
      invariant every done in 0..earlier {
        used.has(shades[done]) or not are_beside(town, territory, territories[done])
      }

      if territories[earlier].any(block => nearby.has(block)) { used.add(shades[earlier]) }
    }

    shades.push(unused(used, at))
  }

  shades
}

fn touching(town: Town, territory: [BlockId]) -> Set<BlockId> {
  claim every block in territory {
    every other: BlockId {
      result.has(other) or block == other or not meet(town.junctions, block, other)
    }
  }

  corners = territory.flat_map(block => town.corners.along[block])
  found = Set.of(corners.flat_map(corner => town.corners.blocks[corner]))
  prove every block in territory {
    every other: BlockId {
      found.has(other) or block == other or not meet(town.junctions, block, other)
    }
  } by {
    if block != other and meet(town.junctions, block, other) {
      blocks_meet_at_a_corner(town, block, other)
    }
  }

  found
}

fn unused(used: Set<Size>, packet: Size) -> Size {
  claim not used.has(result)

  for step in 0..usual_shades {
    shade = (packet + step) % usual_shades
    if not used.has(shade) { return shade }
  }

  var spare: Size = usual_shades
  while used.has(spare) { spare += 1 }

  spare
}
