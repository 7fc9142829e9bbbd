// All that the organizer has entered. The rest of the page is worked out from this.
import json { Json }
import ./balance { Volunteers }
import ./block { Block }
import ./effort { Pace }

pub data Campaign {
  title: Text = "",
  addresses: Text = "",
  streets: Text = "",
  exclusions: Text = "",
  volunteers: Volunteers = 12,
  pace: Pace = Pace {},
  // The volunteers' names, in the order of their packets.
  names: List<Text> = [],
  // Each seed gives another split of the same town.
  seed: u32 = 0,
  // Each packet's blocks while the territories are locked, and otherwise empty.
  locked: List<List<Block>> = [],
}

pub Campaign is Json

pub fn Campaign.has_lists_of(self, other: Campaign) -> Bool {
  @addresses == other.addresses and @streets == other.streets and @exclusions == other.exclusions
}

pub fn Campaign.name(self, packet: Size) -> Str { @names.get(packet) else "" }

pub fn Campaign.set_name(edit self, packet: Size, name: Str) {
  while @names.size <= packet { @names.push("") }
  @names[packet] = name
}
