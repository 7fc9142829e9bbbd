// Puts a step of a walk into words.
import ./step { Step }
import ./town { Town }

pub fn heading(town: Town, step: Step) -> Text {
  street = town.blocks[step.block].street
  if step.side == :odd { "Up {street}, odd side" } else { "Down {street}, even side" }
}

// Names the block, and the cross street where the step begins, if there is one.
pub fn whereabouts(town: Town, step: Step) -> Text {
  block = town.blocks[step.block]
  numbers = "{block.low}–{block.high}"
  crossing = town.corners.blocks[step.from(town)].first_where(
    other => town.blocks[other].street != block.street
  )
  if crossing is some(other) { "{numbers}, from {town.blocks[other].street}" } else { numbers }
}

// Says how to get to a step that doesn't begin where the one before it ended.
pub fn approach(town: Town, step: Step) -> Text? {
  if step.approach.is_empty() { return none }
  "First walk along {step.approach.map(it => town.blocks[it.block].label()).join(", then ")}."
}
