// Puts a step of a walk into words.
import ./town { Town }
import ./walk { Step }

pub fn heading(town: Town, step: Step) -> Text {
  street = town.blocks[step.block].street
  if step.side == :odd { "Up {street}, odd side" } else { "Down {street}, even side" }
}

// Names the block, and the cross street where the step begins, if there is one.
pub fn whereabouts(town: Town, step: Step) -> Text {
  block = town.blocks[step.block]
  numbers = "{block.low}–{block.high}"
  crossing = town.corners.blocks[step.from(town)].first_where(
    other => town.blocks[other].street != block.street
  )
  if crossing is some(other) { "{numbers}, from {town.blocks[other].street}" } else { numbers }
}
