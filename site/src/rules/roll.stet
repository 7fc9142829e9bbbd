// Works out what the do-not-leaflet list keeps out, and so which doors are eligible for a leaflet.
import ./address
import ./correction { Corrections }
import ./door { Building, Door, DoorPart }
import ./exclusions { Exclusions }
import ./line { Line }
import ./listing { Listing, Unread }

spec fn has_all(parts: [DoorPart], others: [DoorPart]) -> Bool {
  every part in others { parts.has(part) }
}

// An exclusion that names no part covers its whole building. Any other covers a door that may be
// the one it means, or lie within it, which is never the main door.
spec fn covers(exclusion: [DoorPart], door: [DoorPart]) -> Bool {
  has_all(door, exclusion) or (not door.is_empty() and has_all(exclusion, door))
}

pub spec fn is_excluded(door: Door, exclusions: [Door]) -> Bool {
  any exclusion in exclusions {
    exclusion.building == door.building and covers(exclusion.parts, door.parts)
  }
}

// Correcting both lists gives no leaflet to a door that was excluded.
pub proof fn excluded_doors_stay_out(excluded: Exclusions, corrections: Corrections, door: Door) {
  require is_excluded(door, excluded.doors())
  claim is_excluded(correction.of_door(corrections, door), excluded.corrected(corrections).doors())
}

// Returns each listed door that isn't excluded, once.
pub fn eligible(listed: [Door], exclusions: [Door]) -> List<Door> {
  claim every door: Door {
    result.count_of(door) == Int(listed.has(door) and not is_excluded(door, exclusions))
  }

  // Nobody who asked to be left alone gets a leaflet, however much the list adds to their address.
  claim every door in result {
    every asked in exclusions {
      asked.building != door.building or any part in asked.parts { not door.parts.has(part) }
    }
  }

  // Nor does a house or a main door lose its leaflet because one apartment asked.
  claim every door in listed {
    if door.parts.is_empty() and not exclusions.has(door) { result.has(door) }
  }

  banned = by_building(exclusions)
  var doors = List<Door>(), seen = Set<Door>()
  for at, door in listed {
    invariant every it: Door {
      seen.has(it) == (listed[..at].has(it) and not is_excluded(it, exclusions))
    }

    is_out = banned.get(door.building) is some(there) and there.any(it => keeps_out(it, door))
    prove is_out == is_excluded(door, exclusions)
    if is_out or seen.has(door) { continue }
    seen.add(door)
    doors.push(door)
  }

  doors
}

fn by_building(doors: [Door]) -> Map<Building, List<Door>> {
  claim every door in doors { result.get(door.building) is some(there) and there.has(door) }
  claim every building, there in result {
    every door in there { door.building == building and doors.has(door) }
  }

  var found = Map<Building, List<Door>>()
  for door in doors { found.get_or_insert(door.building, []).push(door) }
  found
}

// The two are in one building.
fn keeps_out(exclusion: Door, door: Door) -> Bool {
  claim result == covers(exclusion.parts, door.parts)

  if door.parts.is_empty() { return exclusion.parts.is_empty() }
  exclusion.parts.all(part => door.parts.has(part))
    or door.parts.all(part => exclusion.parts.has(part))
}

// Returns the lines of exclusions that name doors but keep none out, which often means that one is
// misspelled.
pub fn idle_exclusions(listed: Listing, excluded: Exclusions) -> List<Line> {
  known = by_building(listed.doors() + listed.unread.filter_map(unread => unread.whole_building()))
  excluded.lines
    .filter(
      it => not it.doors.is_empty() and not it.doors.any(asked => keeps_any_out(asked, known))
    )
    .map(it => it.line)
}

fn keeps_any_out(exclusion: Door, known: Map<Building, List<Door>>) -> Bool {
  known.get(exclusion.building) is some(there) and there.any(door => keeps_out(exclusion, door))
}

// Returns the unreadable addresses that aren't excluded, either in the same words or by their
// building.
pub fn unread_except(listed: Listing, excluded: Exclusions) -> List<Unread> {
  faulty = excluded.lines.filter(it => it.fault is not none)
  wordings = Set.of(faulty.map(it => address.wording(it.line.text)))
  banned = Set.of(excluded.doors())
  listed.unread.filter(
    unread => not wordings.has(address.wording(unread.line.text))
      and not is_in_banned_building(unread, banned)
  )
}

fn is_in_banned_building(unread: Unread, banned: Set<Door>) -> Bool {
  unread.whole_building() is some(building) and banned.has(building)
}
