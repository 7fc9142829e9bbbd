import format { Flat }
import ./block { Block }
import ./effort { Pace }
import ./listing { Listing }
import ./lock/lock { Lock }
import ./street_list { StreetList }
import ./survey { Survey }
import ./town { Town }

pub fn survey_of(streets: Str, addresses: Str) -> Survey {
  Survey(Town(StreetList.read(streets)), Listing.read(addresses).doors(), Pace {})
}

pub fn blocks_of(streets: Str) -> List<Block> { StreetList.read(streets).blocks }

// A campaign's lock, with these packets and their volunteers.
pub fn lock_of(packets: [List<Block>], holders: [Size] = []) -> Flat<Lock> {
  Flat(Lock { packets, holders })
}

// The junctions of a straight street, whose blocks are numbered 0, 100, 200 and so on.
pub fn straight_street(street: Str, blocks: Size) -> Text {
  List.filled_by(blocks - 1, at => "{100 * at} {street}, {100 * (at + 1)} {street}\n").join("")
}

// The addresses of such a street, with this many houses on each block.
pub fn houses(street: Str, counts: [Size]) -> Text {
  var text = ""
  for block, count in counts {
    for house in 0..count { text.add("{100 * block + house} {street}\n") }
  }

  text
}

// Such a street, surveyed.
pub fn oak_street(counts: [Size]) -> Survey {
  survey_of(straight_street("Oak St", counts.size), houses("Oak St", counts))
}

// The junctions of a grid, whose streets are named "R0 St" and so on, and its avenues "C0 Ave".
pub fn grid(rows: Size, columns: Size) -> Text {
  var text = ""
  for row in 0..rows {
    for column in 0..columns {
      for at in max(column - 1, 0)..min(column + 1, columns - 1) {
        text.add("{100 * at} R{row} St, ")
      }

      for at in max(row - 1, 0)..min(row + 1, rows - 1) { text.add("{100 * at} C{column} Ave, ") }
      text.add("\n")
    }
  }

  text
}
