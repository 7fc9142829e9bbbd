// Reads the do-not-leaflet list. A line's own words don't always show what it means, so it's looked
// up among the addresses. To be safe, one that's in doubt stands for each whole building that it
// may mean.
import ./address { Unreadable }
import ./correction { Corrections }
import ./directory { Directory }
import ./door { Door, unit_of }
import ./line { Line, lines_of }
import ./listing { Listing }
import ./second_house

// Why a line isn't taken at its word, which the organizer is warned of.
pub type Fault =
  // It wouldn't be read as an address either. If that's for seeming to have several, the other
  // number is only a remark's, as in "12 Oak St, 2 dogs".
  | unreadable(Unreadable)
  // It really does name another house, which would get its leaflet.
  | second_address
  | street_runs_on
  | door_of_house

pub fn Fault.reason(self) -> Str {
  match self {
    :unreadable(why) => why.reason
    :second_address => Unreadable.several_addresses.reason
    :street_runs_on => "Only its beginning matches an address"
    :door_of_house => "Names a door, but only a house is listed there"
  }
}

// A line, and what it keeps out. With a fault, that's only whole buildings, and may be none.
pub data Exclusion { line: Line, doors: List<Door>, fault: Fault? }

pub data Exclusions { lines: List<Exclusion> }

// Reads the list against the addresses as they're written. It's corrected as they are, or a
// correction would send a leaflet to a door that both lists misspell.
pub fn Exclusions.read(
  text: Str,
  written: Listing,
  corrections: Corrections = Map(),
) -> Exclusions {
  directory = Directory(written, corrections)
  lines = lines_of(text).map(line => {
    (doors, fault) = meaning(line.text, directory)
    Exclusion { line, doors, fault }
  })

  Exclusions { lines }.corrected(corrections)
}

// Returns what a line keeps out, and its fault.
fn meaning(line: Str, directory: Directory) -> (List<Door>, Fault?) {
  var refusal: Unreadable? = none
  doors = address.read(line) catch why {
    refusal = why
    []
  }

  building = address.building_of(line)
  is_on_known_street = building is some(it) and directory.has_street(it.street)
  is_sure = building is some(it) and directory.is_sure_of(it)
  fitting = if is_sure { [] } else { directory.buildings_beginning(line) }
  var whole = fitting.map(it => Door { building: it })
  if whole.is_empty() and building is some(it) { whole.push(Door { building: it }) }

  if second_house.is_on(line, directory, is_read_cleanly: refusal is none and is_on_known_street) {
    return (whole, :second_address)
  }

  if not fitting.is_empty() { return (whole, :street_runs_on) }
  if refusal == :unknown_unit_word { return (whole, none) }
  if refusal is some(why) { return (whole, :unreadable(why)) }

  // A remark can't always be told from a door, and a plain house has no other door to mean.
  door = doors[0]
  if door.parts.is_empty() or not directory.is_plain_house(door.building) { return (doors, none) }
  (whole, if is_year_on(line, door) { none } else { :door_of_house })
}

// Spots the door that was read from "14 Oak St (2026)", which at a house is surely a remark.
fn is_year_on(line: Str, door: Door) -> Bool {
  name = unit_of(door.parts)
  name.to_int() is some(1900..=2099) and line.contains("({name})")
}

// Puts the buildings of each misspelled street on the one that was chosen for it.
pub fn Exclusions.corrected(self, corrections: Corrections) -> Exclusions {
  // No line is lost or changed, and nor is any part of a door but its street.
  claim result.lines.size == @lines.size
  claim every at, before in @lines {
    after = result.lines[at]
    (after.line, after.fault, after.doors.size) == (before.line, before.fault, before.doors.size)
      and every place, door in before.doors {
        correction.is_read_as(corrections, door, after.doors[place])
      }
  }

  Exclusions {
    lines: @lines.map(it => Exclusion {
      ..it,
      doors: it.doors.map(door => correction.of_door(corrections, door)),
    }),
  }
}

pub fn Exclusions.doors(self) -> List<Door> { @lines.flat_map(it => it.doors) }
