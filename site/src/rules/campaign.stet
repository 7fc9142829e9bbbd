// All that the organizer has entered. The rest of the page is worked out from this.
import json { Json }
import ./block { Block }
import ./correction { Corrections }
import ./effort { Pace }
import ./limit { WalkLimit }
import ./volunteers { Volunteers }

pub data Campaign {
  // Says how the streets of the lock and the corrections are spelled. See edition.stet.
  edition: Int = 2,
  title: Text = "",
  addresses: Text = "",
  streets: Text = "",
  exclusions: Text = "",
  // These are kept whether or not they're in use.
  corrections: Corrections = Map(),
  volunteers: Volunteers = 12,
  limit: WalkLimit? = none,
  pace: Pace = Pace {},
  // The volunteers' names. With no limit, they're in the order of their packets.
  names: List<Text> = [],
  // Each seed gives another split of the same town.
  seed: u32 = 0,
  // Each packet's blocks while the territories are locked, and otherwise empty.
  locked: List<List<Block>> = [],
  // Those of them that are only the numbers left over from a block that was mended.
  given_up: List<Block> = [],
  // The same packets as a correction left them, if it had to hold doors in place while the
  // junctions lacked a locked street. The lock itself is then kept for that street's return.
  interim: List<List<Block>> = [],
  // Each locked packet's volunteer, which is only read if there's a limit.
  holders: List<Size> = [],
}

pub Campaign is Json

pub fn Campaign.has_lists_of(self, other: Campaign) -> Bool {
  @addresses == other.addresses and @streets == other.streets and @exclusions == other.exclusions
}

pub fn Campaign.name(self, volunteer: Size) -> Str { @names.get(volunteer) else "" }

// With a limit, a packet's number doesn't say whose it is, so a volunteer with no name gets one.
pub fn Campaign.who(self, volunteer: Size) -> Text {
  name = @name(volunteer)
  if @limit is not none and name.is_blank() { "Volunteer {volunteer + 1}" } else { name }
}

pub fn Campaign.set_name(edit self, volunteer: Size, name: Str) {
  while @names.size <= volunteer { @names.push("") }
  @names[volunteer] = name
}

pub fn Campaign.unlock(edit self) {
  @locked = []
  @given_up = []
  @interim = []
  @holders = []
}
