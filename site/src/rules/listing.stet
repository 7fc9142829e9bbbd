// Reads the list of addresses.
import ./address { Unreadable }
import ./correction { Corrections }
import ./door { Building, Door }
import ./line { Line, lines_of }

// A line has an entry for each of its doors.
pub data Entry { line: Line, door: Door }

// A line that gives no doors. It has its building, if that much of it can be read.
pub data Unread { line: Line, why: Unreadable, building: Building? = none }

// Each line is either read or set aside.
pub data Listing { entries: List<Entry> = [], unread: List<Unread> = [] }

pub fn Listing.read(text: Str) -> Listing {
  var listing = Listing {}
  for line in lines_of(text) {
    doors = address.read(line.text) catch why {
      listing.unread.push(Unread { line, why, building: address.building_of(line.text) })
      continue
    }

    for door in doors { listing.entries.push(Entry { line, door }) }
  }

  listing
}

// Puts the buildings of each misspelled street on the one that was chosen for it.
pub fn Listing.corrected(self, corrections: Corrections) -> Listing {
  // No line is lost or changed, and nor is any part of a door but its street.
  claim result.entries.size == @entries.size and result.unread.size == @unread.size
  claim every at, entry in @entries {
    result.entries[at].line == entry.line
      and correction.is_read_as(corrections, entry.door, result.entries[at].door)
  }

  claim every at, unread in @unread {
    result.unread[at].line == unread.line and result.unread[at].why == unread.why
  }

  Listing {
    entries: @entries.map(entry => Entry {
      ..entry,
      door: correction.of_door(corrections, entry.door),
    }),
    unread: @unread.map(unread => Unread {
      ..unread,
      building: unread.building.map(it => correction.of_building(corrections, it)),
    }),
  }
}

pub fn Listing.doors(self) -> List<Door> { @entries.map(entry => entry.door) }

// This has those whose apartments can't be read too.
pub fn Listing.buildings(self) -> List<Building> {
  @entries.map(entry => entry.door.building) + @unread.filter_map(unread => unread.building)
}

// Returns the whole building, for a line that can be read apart from its apartment.
pub fn Unread.whole_building(self) -> Door? {
  if not @why.is_about_unit() { return none }
  Door { building: try @building }
}
