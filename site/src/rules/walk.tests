import ./helpers { straight_street }
import ./street_list { StreetList }

// Walks the whole town, and writes each step as its block and an arrow for up or down.
fn route(streets: Str) -> Text {
  town = Town(StreetList.read(streets))
  steps = walk(town, List.filled_by(town.blocks.size, block => block))
  steps
    .map(step => {
      block = town.blocks[step.block]
      "{block.street}{block.low}{if step.side == :odd { "↑" } else { "↓" }}"
    })
    .join(" ")
}

expect route("") == ""
expect route("100 Oak") == "Oak100↑ Oak100↓"

test "a walk goes up one side of a whole street and back down the other" {
  streets = each(straight_street("Oak", 3), "200 Oak, 100 Oak\n100 Oak, 0 Oak")
  expect route(streets) == "Oak0↑ Oak100↑ Oak200↑ Oak200↓ Oak100↓ Oak0↓"
}

test "cross streets are taken on the way back, each from the end that's reached" {
  streets = each(
    "0 Oak, 100 Oak, 0 Elm, 100 Elm",
    "0 Oak, 100 Oak\n0 Elm, 100 Elm\n0 Oak, 0 Elm\n0 Oak, 100 Elm\n100 Oak, 0 Elm\n100 Oak, 100 Elm",
  )
  expect route(streets) == "Oak0↑ Oak100↑ Oak100↓ Elm0↓ Elm0↑ Elm100↑ Elm100↓ Oak0↓"
}

test "a turning in the middle of a block isn't missed" {
  expect route("{straight_street("Oak", 3)}100 Oak, 0 Mews")
    == "Oak0↑ Oak100↑ Oak200↑ Oak200↓ Mews0↑ Mews0↓ Oak100↓ Oak0↓"
}

test "a walk goes round a barrier, even when its street carries straight on" {
  expect route("0 Oak, 0 Loop | 100 Oak\n0 Loop, 0 Bridge\n0 Bridge, 100 Oak")
    == "Oak0↑ Loop0↑ Bridge0↑ Oak100↓ Oak100↑ Bridge0↓ Loop0↓ Oak0↓"
}
