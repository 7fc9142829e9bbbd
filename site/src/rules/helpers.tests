import ./effort { Pace }
import ./roll { Listing }
import ./street_list { StreetList }
import ./survey { Survey }
import ./town { Town }

pub fn survey_of(streets: Str, addresses: Str) -> Survey {
  Survey(Town(StreetList.read(streets)), Listing.read(addresses).doors(), Pace {})
}
