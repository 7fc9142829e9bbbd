// All that the organizer has entered. The rest of the page is worked out from this.
import json { Json }
import ./balance { Volunteers }
import ./effort { Pace }

pub data Campaign {
  title: Text = "",
  addresses: Text = "",
  streets: Text = "",
  exclusions: Text = "",
  volunteers: Volunteers = 12,
  pace: Pace = Pace {},
}

pub Campaign is Json

pub fn Campaign.has_lists_of(self, other: Campaign) -> Bool {
  @addresses == other.addresses and @streets == other.streets and @exclusions == other.exclusions
}
