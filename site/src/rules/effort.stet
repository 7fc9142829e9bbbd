// Estimates how long it takes to leaflet some doors.
import json { Json }
import ./door { Building, Door }

pub type Seconds = Int where 1 <= it <= 3600, "Give a whole number of seconds, from 1 to 3,600."

pub data Pace {
  house: Seconds = 45,
  // Getting into a building, before any of its apartments.
  building: Seconds = 180,
  apartment: Seconds = 15,
  // Walking one side of one block.
  side: Seconds = 90,
}

pub Pace is Json

pub data Tally { houses: Int = 0, buildings: Int = 0, apartments: Int = 0 }

// A house is an address whose only door has no unit. Any other is a building with apartments.
pub fn Tally.from_doors(doors: [Door]) -> Tally {
  buildings = apartment_buildings(doors)
  apartments = doors.count(door => buildings.has(door.building))
  Tally { houses: doors.size - apartments, buildings: buildings.size, apartments }
}

pub fn Tally.in_words(self) -> Text {
  houses = @houses.with_noun("house", "houses")
  apartments = @apartments.with_noun("apartment", "apartments")
  inside = "{apartments} in {@buildings.with_noun("building", "buildings")}"
  if @buildings == 0 { houses } else if @houses == 0 { inside } else { "{houses}, and {inside}" }
}

fn apartment_buildings(doors: [Door]) -> Set<Building> {
  Set.of(doors.filter(door => not door.parts.is_empty()).map(door => door.building))
}

// The time to walk up one side of a block and back down the other, leafleting these doors.
pub fn Pace.block_seconds(self, tally: Tally) -> Int {
  2 * @side + tally.houses * @house + tally.buildings * @building + tally.apartments * @apartment
}

// Shows a time to the nearest minute.
pub fn duration(seconds: Int) -> Text {
  minutes = (seconds + 30) / 60
  if minutes < 60 { "{minutes} min" } else { "{minutes / 60} h {(minutes % 60).zero_pad(2)} min" }
}

expect [89, 90, 3569, 3570, 7500].map(duration)
  == ["1 min", "2 min", "59 min", "1 h 00 min", "2 h 05 min"]

test "a tally leaves out what it has none of" {
  expect Tally { houses: 1 }.in_words() == "1 house"
  expect Tally { buildings: 1, apartments: 8 }.in_words() == "8 apartments in 1 building"
}
