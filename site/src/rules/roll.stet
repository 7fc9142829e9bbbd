// Works out which doors are eligible for a leaflet, from the addresses and the do-not-leaflet list.
import ./address { Unreadable }
import ./correction { Corrections }
import ./directory { Directory }
import ./door { Building, Door, DoorPart, unit_of }
import ./line { Line, lines_of }
import ./second_house

pub data Entry { line: Line, door: Door }

// A line of the addresses has its building here, if that much of it can be read.
pub data Unread { line: Line, why: Unreadable, building: Building? = none }

// A pasted list of addresses, with each line read or set aside. An exclusion may be both.
pub data Listing { entries: List<Entry> = [], unread: List<Unread> = [] }

pub fn Listing.read(text: Str) -> Listing {
  var listing = Listing {}
  for line in lines_of(text) {
    doors = address.read(line.text) catch why {
      listing.unread.push(Unread { line, why, building: address.building_of(line.text) })
      continue
    }

    for door in doors { listing.entries.push(Entry { line, door }) }
  }

  listing
}

// Puts the buildings of each misspelled street on the one that was chosen for it.
pub fn Listing.corrected(self, corrections: Corrections) -> Listing {
  // No line is lost or changed, and nor is any part of a door but its street.
  claim result.entries.size == @entries.size and result.unread.size == @unread.size
  claim every at, entry in @entries {
    result.entries[at].line == entry.line
      and correction.is_read_as(corrections, entry.door, result.entries[at].door)
  }

  claim every at, unread in @unread {
    result.unread[at].line == unread.line and result.unread[at].why == unread.why
  }

  Listing {
    entries: @entries.map(entry => Entry {
      ..entry,
      door: correction.of_door(corrections, entry.door),
    }),
    unread: @unread.map(unread => Unread {
      ..unread,
      building: unread.building.map(it => correction.of_building(corrections, it)),
    }),
  }
}

// Reads the do-not-leaflet list, against the addresses as they're written. It's corrected as they
// are, or a correction would send a leaflet to a door that both lists misspell.
pub fn Listing.read_exclusions(
  text: Str,
  written: Listing,
  corrections: Corrections = Map(),
) -> Listing {
  directory = Directory(written.buildings(), corrections)
  houses = written.plain_houses(corrections)
  var listing = Listing {}
  for line in lines_of(text) {
    var (doors, fault) = read_exclusion(line.text, directory)

    // A remark can't always be told from a door, and a plain house has no other door to mean.
    if doors.first() is some(door)
        and not door.parts.is_empty()
        and houses.has(correction.of_building(corrections, door.building)) {
      fault = if is_year_on(line.text, door) { none } else { :door_of_house }
      doors = [Door { building: door.building }]
    }

    for door in doors { listing.entries.push(Entry { line, door }) }
    if fault is some(why) { listing.unread.push(Unread { line, why }) }
  }

  listing.corrected(corrections)
}

// Returns the buildings that are listed with no apartment, in any spelling, not even an unclear
// one.
fn Listing.plain_houses(self, corrections: Corrections) -> Set<Building> {
  var houses = Set<Building>(), divided = @unread.filter_map(unread => unread.whole_building())
  for entry in @entries {
    if entry.door.parts.is_empty() {
      houses.add(correction.of_building(corrections, entry.door.building))
    } else {
      divided.push(entry.door)
    }
  }

  for door in divided {
    houses.swap_remove(correction.of_building(corrections, door.building))
  }

  houses
}

// Spots the door that was read from "14 Oak St (2026)", which at a house is surely a remark.
fn is_year_on(line: Str, door: Door) -> Bool {
  name = unit_of(door.parts)
  name.to_int() is some(1900..=2099) and line.contains("({name})")
}

// Returns what a line keeps out, and any fault to warn of. To be safe, a line that's only partly
// read stands for each whole building that it may mean.
fn read_exclusion(line: Str, directory: Directory) -> (List<Door>, Unreadable?) {
  var fault: Unreadable? = none
  doors = address.read(line) catch why {
    fault = why
    []
  }

  building = address.building_of(line)
  is_on_known_street = building is some(it) and directory.has_street(it.street)
  is_sure = building is some(it) and directory.is_sure_of(it)
  fitting = if is_sure { [] } else { directory.buildings_beginning(line) }
  var whole = fitting.map(it => Door { building: it })
  if whole.is_empty() and building is some(it) { whole.push(Door { building: it }) }

  if second_house.is_on(line, directory, is_read_cleanly: fault is none and is_on_known_street) {
    return (whole, :several_addresses)
  }

  if not fitting.is_empty() { return (whole, :street_runs_on) }
  match fault {
    none => (doors, none)
    some(:unknown_unit_word) => (whole, none)
    some(:several_addresses) => (whole, :number_in_remark)
    some(why) => (whole, why)
  }
}

// Returns the whole building, for a line that can be read apart from its apartment.
fn Unread.whole_building(self) -> Door? {
  if not @why.is_about_unit() { return none }
  Door { building: try @building }
}

pub fn Listing.doors(self) -> List<Door> { @entries.map(entry => entry.door) }

// This has those whose apartments can't be read too.
pub fn Listing.buildings(self) -> List<Building> {
  @entries.map(entry => entry.door.building) + @unread.filter_map(unread => unread.building)
}

spec fn has_all(parts: [DoorPart], others: [DoorPart]) -> Bool {
  every part in others { parts.has(part) }
}

// An exclusion that names no part covers its whole building. Any other covers a door that may be
// the one it means, or lie within it, which is never the main door.
spec fn covers(exclusion: [DoorPart], door: [DoorPart]) -> Bool {
  has_all(door, exclusion) or (not door.is_empty() and has_all(exclusion, door))
}

pub spec fn is_excluded(door: Door, exclusions: [Door]) -> Bool {
  any exclusion in exclusions {
    exclusion.building == door.building and covers(exclusion.parts, door.parts)
  }
}

// Correcting both lists gives no leaflet to a door that was excluded.
pub proof fn excluded_doors_stay_out(excluded: Listing, corrections: Corrections, door: Door) {
  require is_excluded(door, excluded.doors())
  claim is_excluded(correction.of_door(corrections, door), excluded.corrected(corrections).doors())
}

// Returns each listed door that isn't excluded, once.
pub fn eligible(listed: [Door], exclusions: [Door]) -> List<Door> {
  claim every door: Door {
    result.count_of(door) == Int(listed.has(door) and not is_excluded(door, exclusions))
  }

  // Nobody who asked to be left alone gets a leaflet, however much the list adds to their address.
  claim every door in result {
    every asked in exclusions {
      asked.building != door.building or any part in asked.parts { not door.parts.has(part) }
    }
  }

  // Nor does a house or a main door lose its leaflet because one apartment asked.
  claim every door in listed {
    if door.parts.is_empty() and not exclusions.has(door) { result.has(door) }
  }

  banned = by_building(exclusions)
  var doors = List<Door>(), seen = Set<Door>()
  for at, door in listed {
    invariant every it: Door {
      seen.has(it) == (listed[..at].has(it) and not is_excluded(it, exclusions))
    }

    is_out = banned.get(door.building) is some(there) and there.any(it => keeps_out(it, door))
    prove is_out == is_excluded(door, exclusions)
    if is_out or seen.has(door) { continue }
    seen.add(door)
    doors.push(door)
  }

  doors
}

fn by_building(doors: [Door]) -> Map<Building, List<Door>> {
  claim every door in doors { result.get(door.building) is some(there) and there.has(door) }
  claim every building, there in result {
    every door in there { door.building == building and doors.has(door) }
  }

  var found = Map<Building, List<Door>>()
  for door in doors { found.get_or_insert(door.building, []).push(door) }
  found
}

// The two are in one building.
fn keeps_out(exclusion: Door, door: Door) -> Bool {
  claim result == covers(exclusion.parts, door.parts)

  if door.parts.is_empty() { return exclusion.parts.is_empty() }
  exclusion.parts.all(part => door.parts.has(part))
    or door.parts.all(part => exclusion.parts.has(part))
}

// Returns the lines of exclusions that keep no door out, which often means that one is misspelled.
pub fn idle_exclusions(listed: Listing, excluded: Listing) -> List<Line> {
  known = by_building(listed.doors() + listed.unread.filter_map(unread => unread.whole_building()))
  var working = Set<Line>(), idle = List<Line>()
  for entry in excluded.entries {
    there = known.get(entry.door.building) else continue
    if there.any(door => keeps_out(entry.door, door)) { working.add(entry.line) }
  }

  for entry in excluded.entries {
    if not working.has(entry.line) and idle.last() != entry.line { idle.push(entry.line) }
  }

  idle
}

// Returns the unreadable lines that aren't excluded, either in the same words or by their building.
pub fn Listing.unread_except(self, excluded: Listing) -> List<Unread> {
  wordings = Set.of(excluded.unread.map(unread => address.wording(unread.line.text)))
  banned = Set.of(excluded.doors())
  @unread.filter(
    unread => not wordings.has(address.wording(unread.line.text))
      and not is_in_banned_building(unread, banned)
  )
}

fn is_in_banned_building(unread: Unread, banned: Set<Door>) -> Bool {
  unread.whole_building() is some(building) and banned.has(building)
}
