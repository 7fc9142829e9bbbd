// A stop is one building on a walk, with the doors to leaflet there.
import ./door { Building, Door }

pub data Stop { building: Building, units: List<Text> }

pub fn Stop.is_house(self) -> Bool { @units == [""] }

spec fn doors_at(stop: Stop) -> [Door] {
  stop.units.map(unit => Door { building: stop.building, unit })
}

// Gathers each run of doors in the same building.
pub fn stops(doors: [Door]) -> List<Stop> {
  claim result.flat_map(stop => doors_at(stop)) == doors

  var found = List<Stop>()
  for at, door in doors {
    invariant found.flat_map(stop => doors_at(stop)) == doors[..at]

    if found.last()?.building == door.building {
      found[found.size - 1].units.push(door.unit)
    } else {
      found.push(Stop { building: door.building, units: [door.unit] })
    }
  }

  found
}

test "the stops have the same doors in the same order" (picks: List<(Bool, Text)>) {
  doors = picks.map(((is_first, unit)) => Door {
    building: Building { street: "Oak", number: Int(is_first) },
    unit,
  })

  expect stops(doors).flat_map(it => it.units.map(unit => Door { building: it.building, unit }))
    == doors
}
