// A stop is one building on a walk, with the doors to leaflet there.
import ./door { Building, Door, DoorPart }

pub data Stop { building: Building, units: List<List<DoorPart>> }

pub fn Stop.is_house(self) -> Bool { @units is [parts] and parts.is_empty() }

spec fn doors_at(stop: Stop) -> [Door] {
  stop.units.map(parts => Door { building: stop.building, parts })
}

// Gathers each run of doors in the same building.
pub fn stops(doors: [Door]) -> List<Stop> {
  claim result.flat_map(stop => doors_at(stop)) == doors

  var found = List<Stop>()
  for at, door in doors {
    invariant found.flat_map(stop => doors_at(stop)) == doors[..at]

    if found.last()?.building == door.building {
      found[found.size - 1].units.push(door.parts)
    } else {
      found.push(Stop { building: door.building, units: [door.parts] })
    }
  }

  found
}

test "the stops have the same doors in the same order" (picks: List<(Bool, List<DoorPart>)>) {
  doors = picks.map(((is_first, parts)) => Door {
    building: Building { street: "Oak", number: Int(is_first) },
    parts,
  })

  expect stops(doors).flat_map(it => it.units.map(parts => Door { building: it.building, parts }))
    == doors
}
