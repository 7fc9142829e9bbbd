// The organizer can have a misspelled street read as one that the junctions have.
import ./block { Block }
import ./door { Building, Door }

// Each misspelled street, with the one that was chosen for it. Both are as street_name spells them.
pub type Corrections = Map<Text, Text>

// No street is both misspelled and chosen among these, so one correction never leads to another.
pub fn in_use(saved: Corrections, blocks: [Block]) -> Corrections {
  streets = Set.of(blocks.map(block => copy block.street))
  saved.filter((misspelled, chosen) => not streets.has(misspelled) and streets.has(chosen))
}

pub fn of_building(corrections: Corrections, building: Building) -> Building {
  Building { ..building, street: corrections.get(building.street) else building.street }
}

pub fn of_door(corrections: Corrections, door: Door) -> Door {
  Door { ..door, building: of_building(corrections, door.building) }
}
