// Groups the doors by block, and weighs each block.
import ./block { BlockId }
import ./door { Door }
import ./effort { Pace, Tally }
import ./town { Town }

// Both lists have an item for each of the town's blocks.
pub type Survey {
  pub readonly town: Town,
  pub readonly doors: List<List<Door>>,
  pub readonly seconds: List<Int>,
}

pub fn Survey.new(town: Town, eligible: [Door], pace: Pace) -> Survey {
  claim identical(result.town, town) and result.doors.size == town.blocks.size
  claim every block, on_block in result.doors {
    every door: Door {
      on_block.has(door) == (eligible.has(door) and town.block_of(door.building) == block)
    }
  }

  var doors = List.filled(town.blocks.size, List<Door>())
  for door in eligible {
    if town.block_of(door.building) is some(block) { doors[block].push(door) }
  }

  seconds = doors.map(on_block => pace.block_seconds(Tally.from_doors(on_block)))
  Survey { town, doors, seconds }
}

pub fn Survey.has_doors(self, block: BlockId) -> Bool { not @doors[block].is_empty() }

pub fn Survey.blocks_with_doors(self) -> List<BlockId> {
  List.filled_by(@doors.size, block => BlockId(block)).filter(block => @has_doors(block))
}

pub fn Survey.effort(self, blocks: [BlockId]) -> Int { blocks.sum(block => @seconds[block]) }
