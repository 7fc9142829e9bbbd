// The organizer can have a misspelled street read as one that the junctions have.
import extra/text_order
import ./block { Block }
import ./door { Building, Door }

// Each misspelled street, with the one that was chosen for it. Both are as street_name spells them.
pub type Corrections = Map<Text, Text>

spec fn has_street(blocks: [Block], street: Text) -> Bool {
  any block in blocks { block.street == street }
}

// The door is as it was, but on the street that was chosen for its own, if one was.
pub spec fn is_read_as(corrections: Corrections, before: Door, after: Door) -> Bool {
  (from, to) = (before.building, after.building)
  (to.number, to.suffix, after.parts) == (from.number, from.suffix, before.parts)
    and if corrections.has(from.street) {
      corrections.get(from.street) == to.street
    } else {
      to.street == from.street
    }
}

// No street is both misspelled and chosen among these, so one correction never leads to another.
pub fn in_use(saved: Corrections, blocks: [Block]) -> Corrections {
  claim every misspelled, chosen in result { saved.get(misspelled) == chosen }
  claim every misspelled, chosen in saved {
    result.has(misspelled) == (has_street(blocks, chosen) and not has_street(blocks, misspelled))
  }

  streets = streets_of(blocks)
  saved.filter((misspelled, chosen) => not streets.has(misspelled) and streets.has(chosen))
}

pub fn of_building(corrections: Corrections, building: Building) -> Building {
  Building { ..building, street: corrections.get(building.street) else building.street }
}

pub fn of_door(corrections: Corrections, door: Door) -> Door {
  Door { ..door, building: of_building(corrections, door.building) }
}

// Whatever is saved, a door that has a block as it's written stays on it.
pub proof fn placed_doors_stay(saved: Corrections, blocks: [Block], door: Door) {
  require any block in blocks { block.holds(door.building) }
  claim of_door(in_use(saved, blocks), door) == door
}

// A street that the junctions don't have.
pub data UnknownStreet { key name: Text, doors: Int }

// Those with most doors come first, and ties go alphabetically.
pub fn unknown_streets(unplaced: [Door], blocks: [Block]) -> List<UnknownStreet> {
  claim every door in unplaced {
    has_street(blocks, door.building.street) or any it in result { it.name == door.building.street }
  }

  claim every it in result {
    not has_street(blocks, it.name)
      and 0 < it.doors
      and it.doors == unplaced.count(door => door.building.street == it.name)
  }

  claim every at in 1..result.size { result[at - 1].doors >= result[at].doors }

  streets = streets_of(blocks)
  var counts = Map<Text, Int>()
  for at, door in unplaced {
    invariant every done in unplaced[..at] {
      streets.has(done.building.street) or counts.has(done.building.street)
    }

    invariant every name: Text {
      (counts.get(name) else 0)
        == if streets.has(name) {
          0
        } else {
          unplaced[..at].count(it => it.building.street == name)
        }
    }

    invariant every _, doors in counts { doors > 0 }

    if not streets.has(door.building.street) { counts.get_or_insert(door.building.street, 0) += 1 }
  }

  counts
    .map((name, doors) => UnknownStreet { name, doors })
    .sorted_by(street => (-street.doors, text_order.sort_key(street.name)))
}

// The streets that an unknown one can be read as, alphabetically.
pub fn choices(blocks: [Block]) -> List<Text> {
  streets_of(blocks).keys().sorted_by(street => text_order.sort_key(street))
}

fn streets_of(blocks: [Block]) -> Set<Text> { Set.of(blocks.map(block => copy block.street)) }
