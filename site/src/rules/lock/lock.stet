// Once sheets are printed, a late change to the lists mustn't reshuffle everyone. So the packets
// can be locked, which saves their blocks by name. All that the page does with a lock is here, and
// the other files of this folder have its steps.
import json { Json }
import ../block { Block }
import ../correction { Corrections }
import ../deal { Assignment, territories_of }
import ../limit { WalkLimit }
import ../survey { Survey }
import ../territory { Territory }
import ../volunteers { Volunteers }
import ./fitting
import ./reunion
import ./succession

pub data Lock {
  // Each packet's blocks, as they were last saved. There are none while nothing is locked.
  packets: List<List<Block>> = [],
  // Those of them that are only the numbers left over from a block that was mended.
  given_up: List<Block> = [],
  // The same packets as a correction held them in place, while the junctions lacked a locked
  // street. It's laid over `packets`, which are kept for that street's return. Usually it's empty.
  interim: List<List<Block>> = [],
  // Each packet's volunteer, which is only read if there's a limit.
  holders: List<Size> = [],
}

pub Lock is Json { packets as "locked" }

// The rest of the campaign, as far as a lock depends on it.
pub data Situation {
  survey: Survey,
  saved_corrections: Corrections,
  corrections_in_use: Corrections,
  volunteers: Volunteers,
  limit: WalkLimit?,
}

// Returns the locked packets as they stand now, and then any that late blocks have started. It's
// none if nothing is locked, or if the lists are now of another town.
pub fn Lock.fitted(self, now: Situation) -> List<Assignment>? {
  blocks = @blocks_in_force(now)
  limit = now.limit else return deal.one_each(try fitting.restore(now.survey, blocks))
  fitting.restore_within(now.survey, blocks, @holders, now.volunteers, limit)
}

// Returns the lock that has these packets, which ends any interim.
pub fn Lock.renewed(self, now: Situation, packets: [Assignment]) -> Lock {
  blocks = fitting.renewed(now.survey, territories_of(packets), @blocks_in_force(now))
  Lock { ..@replaced_by(blocks, now), holders: packets.map(packet => packet.volunteer) }
}

// Returns the lock to save once a correction has been made or removed. The doors decide where a
// late block goes, and which part a packet keeps if it's cut in two. So if the correction's doors
// would cost a locked packet some of its own, the packets are held as they stood before it.
pub fn Lock.after_correcting(self, before: Situation, after: Situation) -> Lock {
  var lock = copy self
  for misspelled, chosen in after.saved_corrections {
    if before.saved_corrections.get(misspelled) != chosen {
      lock.record_earlier_corrections(misspelled, chosen, before)
    }
  }

  stood = @fitted(before) else return lock
  var owed = territories_of(stood[..@packets.size])

  // A block that goes back to its own packet is no loss to one that only had it meanwhile.
  own = lock.own_territories(after)
  if has_any_new_block(own, @own_territories(before)) {
    owed = reunion.reunited(after.survey, own, owed)
    lock.interim = []
  }

  is_safe = lock.fitted(after) is some(packets)
    and fitting.keeps_doors(after.survey, owed, territories_of(packets))
  if is_safe { return lock }
  earlier = @carried(@blocks_in_force(before), after)
  lock.holding(fitting.renewed(before.survey, owed, earlier), after)
}

// A new correction comes last in line for its chosen street's blocks. So those that earlier ones
// lead to are written into the lock first. That includes the one that it replaces, since doors may
// have been locked under the name which that chose.
fn Lock.record_earlier_corrections(edit self, misspelled: Str, chosen: Str, before: Situation) {
  var replaced = Corrections()
  if before.saved_corrections.get(misspelled) is some(former) { replaced[former] = chosen }
  earlier = [before.corrections_in_use, replaced]
  if not earlier.any(corrections => corrections.values().has(chosen)) { return }

  on_street = before.survey.town.blocks.filter(block => block.street == chosen)
  for corrections in earlier {
    @packets = succession.carried(@packets, @given_up, on_street, corrections)
  }
}

// Returns a lock that holds these blocks in place. A street that the junctions lack may only have
// been respelled, and its correction will need the packets as they were printed. So while there's
// such a street, the blocks are only an interim.
fn Lock.holding(self, blocks: [List<Block>], now: Situation) -> Lock {
  replacement = @replaced_by(blocks, now)
  streets = Set.of(now.survey.town.blocks.map(block => copy block.street))
  if @packets.flatten().all(block => streets.has(block.street)) { return replacement }
  Lock { ..self, interim: replacement.packets }
}

// Returns a lock of just these blocks, for the same volunteers.
fn Lock.replaced_by(self, blocks: [List<Block>], now: Situation) -> Lock {
  (packets, given_up) =
    succession.pruned(blocks, @given_up, now.survey.town.blocks, now.corrections_in_use)
  Lock { packets, given_up, interim: [], holders: @holders }
}

// The blocks that each packet goes by, which are its own unless there's an interim.
fn Lock.blocks_in_force(self, now: Situation) -> List<List<Block>> {
  own = @carried(@packets, now)
  if not @has_interim() { return own }
  reunion.with_interim(now.survey.town, own, @carried(@interim, now))
}

// One that doesn't have an entry for each packet wasn't written by the page, and is ignored.
fn Lock.has_interim(self) -> Bool { not @interim.is_empty() and @interim.size == @packets.size }

// Each packet's own blocks among the town's, whatever an interim says.
fn Lock.own_territories(self, now: Situation) -> List<Territory> {
  fitting.by_id(now.survey.town, @carried(@packets, now))
}

// Adds to each packet the new blocks that its mended or corrected ones have become.
fn Lock.carried(self, blocks: [List<Block>], now: Situation) -> List<List<Block>> {
  succession.carried(blocks, @given_up, now.survey.town.blocks, now.corrections_in_use)
}

fn has_any_new_block(territories: [Territory], earlier: [Territory]) -> Bool {
  for at, territory in territories {
    if territory.any(block => not earlier[at].has(block)) { return true }
  }

  false
}
