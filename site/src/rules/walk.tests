import graph
import ./helpers { straight_street }
import ./made_up
import ./step { Stretch }
import ./street_list { StreetList }
import ./territory { connected_part }

// Walks the whole town, and writes each step as its block and an arrow for up or down.
fn route(streets: Str) -> Text {
  town = Town(StreetList.read(streets))
  steps = walk(town, connected_part(town, List.filled_by(town.blocks.size, block => block)))
  steps
    .map(step => {
      block = town.blocks[step.block]
      "{block.street}{block.low}{if step.side == :odd { "↑" } else { "↓" }}"
    })
    .join(" ")
}

expect route("") == ""
expect route("100 Oak") == "Oak100↑ Oak100↓"

test "a walk goes up one side of a whole street and back down the other" {
  streets = each(straight_street("Oak", 3), "200 Oak, 100 Oak\n100 Oak, 0 Oak")
  expect route(streets) == "Oak0↑ Oak100↑ Oak200↑ Oak200↓ Oak100↓ Oak0↓"
}

test "cross streets are taken on the way back, each from the end that's reached" {
  streets = each(
    "0 Oak, 100 Oak, 0 Elm, 100 Elm",
    "0 Oak, 100 Oak\n0 Elm, 100 Elm\n0 Oak, 0 Elm\n0 Oak, 100 Elm\n100 Oak, 0 Elm\n100 Oak, 100 Elm",
  )
  expect route(streets) == "Oak0↑ Oak100↑ Oak100↓ Elm0↓ Elm0↑ Elm100↑ Elm100↓ Oak0↓"
}

test "a turning in the middle of a block isn't missed" {
  expect route("{straight_street("Oak", 3)}100 Oak, 0 Mews")
    == "Oak0↑ Oak100↑ Oak200↑ Oak200↓ Mews0↑ Mews0↓ Oak100↓ Oak0↓"
}

test "a walk goes round a barrier, even when its street carries straight on" {
  expect route("0 Oak, 0 Loop | 100 Oak\n0 Loop, 0 Bridge\n0 Bridge, 100 Oak")
    == "Oak0↑ Loop0↑ Bridge0↑ Oak100↓ Oak100↑ Bridge0↓ Loop0↓ Oak0↓"
}

// Follows the walk a corner at a time, as a volunteer would.
test "a walk never jumps, and only turns where the blocks are joined, in any town" (seed: u32) {
  town = Town(StreetList.read(made_up.streets(seed)))
  territory = connected_part(town, List.filled_by(town.blocks.size, block => block))
  steps = walk(town, territory)
  path = steps.flat_map(
    step => step.approach
      + [Stretch { block: step.block, from: step.from(town), to: step.to(town) }]
  )
  for at in 1..path.size {
    (last, next) = (path[at - 1], path[at])
    expect next.from == last.to
    here = town.corners.blocks[last.to].filter(block => territory.has(block))
    joined =
      graph.reachable([last.block], block => town.neighbors[block].filter(it => here.has(it)))
    expect joined.has(next.block)
  }

  if territory.all(block => town.corners.along[block].size == 2) {
    expect path.size == 2 * territory.size
    expect path.last()?.to == path.first()?.from
  }
}
