// Opens a saved campaign. The first edition of the page shortened every word of a street's name, so
// the "N St" of its locks and corrections may be North St, or N St, or both.
import format { Flat }
import json { Json }
import ./block { Block }
import ./campaign { Campaign }
import ./correction { Corrections }
import ./door { Building }
import ./listing { Listing }
import ./lock/lock { Lock }
import ./street_list { StreetList }
import ./street_name { spellings_of }

// A Campaign would take a missing edition for today's.
data Saved { edition: Int = 1 }
Saved is Json

pub fn read(text: Str) -> Campaign? {
  campaign = try json.try_decode<Campaign>(text)
  has_names = not campaign.lock.value.packets.is_empty() or not campaign.corrections.is_empty()
  if has_names and json.try_decode<Saved>(text)?.edition == 1 {
    upgraded(campaign)
  } else {
    campaign
  }
}

fn upgraded(campaign: Campaign) -> Campaign {
  blocks = StreetList.read(campaign.streets).blocks
  Campaign {
    ..campaign,
    corrections: corrections_meant(campaign, blocks),
    lock: Flat(lock_meant(campaign.lock.value, Set.of(blocks))),
  }
}

fn lock_meant(lock: Lock, known: Set<Block>) -> Lock {
  packets = lock.packets.map(packet => packet.flat_map(block => blocks_meant(block, known)))

  // That edition kept a mended block in the lock, beside the one that had taken its numbers.
  current = packets.flatten().filter(block => known.has(block))
  given_up = packets.flatten()
    .filter(block => not known.has(block) and current.any(it => it.clashes_with(block)))
  Lock { ..lock, packets, given_up }
}

// A block that's off the junctions may come back in any spelling.
fn blocks_meant(block: Block, known: Set<Block>) -> List<Block> {
  all = spellings_of(block.street).map(street => Block { ..block, street })
  if all.any(it => known.has(it)) { all.filter(it => known.has(it)) } else { all }
}

fn corrections_meant(campaign: Campaign, blocks: [Block]) -> Corrections {
  var meant = Corrections()
  if campaign.corrections.is_empty() { return meant }
  buildings = Listing.read("{campaign.addresses}\n{campaign.exclusions}").buildings()
  written = Set.of(buildings.map(building => copy building.street))
  for misspelled, chosen in campaign.corrections {
    all = spellings_of(misspelled)
    for street in all.filter(it => written.has(it) or not all.any(other => written.has(other))) {
      meant[street] = likeliest(spellings_of(chosen), street, buildings, blocks)
    }
  }

  meant
}

// If the junctions have both N St and North St, it's the one that places more of the misspelled
// street's buildings, and then the one that's nearer to it in length.
fn likeliest(streets: [Text], misspelled: Str, buildings: [Building], blocks: [Block]) -> Text {
  if streets is [only] { return only }
  own = buildings.filter(building => building.street == misspelled)
  streets.max_by(
    street => (
      blocks.any(block => block.street == street),
      own.count(building => blocks.any(block => block.holds(Building { ..building, street }))),
      -(street.size - misspelled.size).abs(),
    )
  ) else panic("a street has a spelling")
}
