// The organizer can have a misspelled street read as one that the junctions have.
import extra/text_order
import ./block { Block }
import ./door { Building, Door }

// Each misspelled street, with the one that was chosen for it. Both are as street_name spells them.
pub type Corrections = Map<Text, Text>

// No street is both misspelled and chosen among these, so one correction never leads to another.
pub fn in_use(saved: Corrections, blocks: [Block]) -> Corrections {
  streets = streets_of(blocks)
  saved.filter((misspelled, chosen) => not streets.has(misspelled) and streets.has(chosen))
}

pub fn of_building(corrections: Corrections, building: Building) -> Building {
  Building { ..building, street: corrections.get(building.street) else building.street }
}

pub fn of_door(corrections: Corrections, door: Door) -> Door {
  Door { ..door, building: of_building(corrections, door.building) }
}

// A street that the junctions don't have.
pub data UnknownStreet { key name: Text, doors: Int }

// Those with most doors come first, and ties go alphabetically.
pub fn unknown_streets(unplaced: [Door], blocks: [Block]) -> List<UnknownStreet> {
  streets = streets_of(blocks)
  var counts = Map<Text, Int>()
  for door in unplaced {
    if not streets.has(door.building.street) { counts.get_or_insert(door.building.street, 0) += 1 }
  }

  counts
    .map((name, doors) => UnknownStreet { name, doors })
    .sorted_by(street => (-street.doors, text_order.sort_key(street.name)))
}

// The streets that an unknown one can be read as, alphabetically.
pub fn choices(blocks: [Block]) -> List<Text> {
  streets_of(blocks).keys().sorted_by(street => text_order.sort_key(street))
}

fn streets_of(blocks: [Block]) -> Set<Text> { Set.of(blocks.map(block => copy block.street)) }
