// All that the organizer has entered. The rest of the page is worked out from this.
import format { Flat }
import json { Json }
import ./correction { Corrections }
import ./effort { Pace }
import ./limit { WalkLimit }
import ./lock/lock { Lock }
import ./volunteers { Volunteers }

pub data Campaign {
  // Says how the streets of the lock and the corrections are spelled. See edition.stet.
  edition: Int = 2,
  title: Text = "",
  addresses: Text = "",
  streets: Text = "",
  exclusions: Text = "",
  // These are kept whether or not they're in use.
  corrections: Corrections = Map(),
  volunteers: Volunteers = 12,
  limit: WalkLimit? = none,
  pace: Pace = Pace {},
  // The volunteers' names. With no limit, they're in the order of their packets.
  names: List<Text> = [],
  // Each seed gives another split of the same town.
  seed: u32 = 0,
  // Its fields are saved among the campaign's own, where every version of the page looks for them.
  lock: Flat<Lock> = Flat(Lock {}),
}

pub Campaign is Json

pub fn Campaign.has_lists_of(self, other: Campaign) -> Bool {
  @addresses == other.addresses and @streets == other.streets and @exclusions == other.exclusions
}

pub fn Campaign.name(self, volunteer: Size) -> Str { @names.get(volunteer) else "" }

// With a limit, a packet's number doesn't say whose it is, so a volunteer with no name gets one.
pub fn Campaign.who(self, volunteer: Size) -> Text {
  name = @name(volunteer)
  if @limit is not none and name.is_blank() { "Volunteer {volunteer + 1}" } else { name }
}

pub fn Campaign.set_name(edit self, volunteer: Size, name: Str) {
  while @names.size <= volunteer { @names.push("") }
  @names[volunteer] = name
}

pub fn Campaign.set_lock(edit self, take lock: Lock) { @lock = Flat(lock) }

pub fn Campaign.unlock(edit self) { @set_lock(Lock {}) }
