// The page's state: the saved campaign, and each stage that's worked out from it.
import storage
import widgets/dialog
import ./example
import ./map/drawing
import ./map/road
import ./map/shading
import ./rules/balance
import ./rules/block { Block, BlockId }
import ./rules/campaign { Campaign }
import ./rules/correction { Corrections }
import ./rules/deal { Assignment }
import ./rules/edition
import ./rules/exclusions { Exclusions }
import ./rules/handover
import ./rules/hold
import ./rules/ledger
import ./rules/limit { WalkLimit }
import ./rules/listing { Listing }
import ./rules/lock/fitting
import ./rules/lock/reunion
import ./rules/lock/succession
import ./rules/merges
import ./rules/packing
import ./rules/plan { Plan }
import ./rules/problems
import ./rules/report
import ./rules/roll
import ./rules/split
import ./rules/street_list { StreetList }
import ./rules/survey { Survey }
import ./rules/town { Town }
import ./rules/volunteers { Volunteers }

const example_campaign = example.campaign()

live slot = storage.slot("campaign", example_campaign, from_text: edition.read)

pub live saved = @slot.value
pub live is_example = @saved.has_lists_of(example_campaign)

// Each stage reads only its own part, so that typing a title doesn't redo the whole plan.
live addresses = @saved.addresses
live exclusions = @saved.exclusions
live streets = @saved.streets
live saved_corrections = @saved.corrections
pub live pace = @saved.pace
live volunteers = @saved.volunteers
pub live limit = @saved.limit
live seed = @saved.seed
live saved_lock = @saved.locked
live given_up = @saved.given_up
live interim = @saved.interim
live locked_holders = @saved.holders

live street_lines = StreetList.read(@streets)
pub live town = Town(@street_lines)
pub live corrections = correction.in_use(@saved_corrections, @town.blocks)
live written = Listing.read(@addresses)
pub live listed = @written.corrected(@corrections)
pub live excluded = Exclusions.read(@exclusions, @written, corrections: @corrections)
pub live eligible = roll.eligible(@listed.doors(), @excluded.doors())
pub live survey = Survey(@town, @eligible, @pace)

fn carried(blocks: [List<Block>]) -> List<List<Block>> {
  succession.carried(blocks, @given_up, @town.blocks, @corrections)
}

live carried_lock = carried(@saved_lock)

// An interim that's in use has an entry for each locked packet.
live locked_blocks = if @interim.size == @saved_lock.size {
  reunion.with_interim(@town, @carried_lock, carried(@interim))
} else {
  @carried_lock
}

live restored: List<Assignment>? = if @limit is some(limit) {
  fitting.restore_within(@survey, @locked_blocks, @locked_holders, @volunteers, limit)
} else {
  fitting.restore(@survey, @locked_blocks).map(kept => deal.one_each(kept))
}

live fresh = if @limit is some(limit) {
  split.settled(@survey, packing.propose(@survey, @volunteers, limit, @seed), @volunteers, limit)
} else {
  deal.one_each(balance.propose(@survey, @volunteers, @seed))
}

pub live is_locked = @restored is not none
live packets = @restored else @fresh
live territories = @packets.map(packet => packet.territory)
live holders = @packets.map(packet => packet.volunteer)
pub live plan = Plan(@town, @eligible, @territories)

pub live summaries = report.summaries(@survey, @plan, @holders, @limit)

pub live workloads =
  report.workloads(@summaries, if @limit is none { @summaries.size } else { @volunteers })

live unread = roll.unread_except(@listed, @excluded)
pub live unplaced = report.unplaced(@town, @plan, @unread)
pub live unknown_streets = correction.unknown_streets(@plan.unplaced, @town.blocks)
pub live known_streets = correction.choices(@town.blocks)

pub live ledger_rows = ledger.rows(@listed, @plan, @unread)

pub live excluded_count =
  (Set.of(@listed.doors()).size - @eligible.size) + (@listed.unread.size - @unread.size)

pub live roads = road.roads(@town)
pub live barriers = drawing.barriers(@town, @roads)

pub live shades = if @limit is none {
  shading.repeating(@territories.size)
} else {
  shading.distinct(@town, @territories)
}

pub live address_problems =
  problems.in_addresses(@listed, merged: merges.in_listing(@written, @corrections))

pub live exclusion_problems = problems.in_exclusions(@listed, @excluded)
pub live street_problems = problems.in_streets(@street_lines, @survey)

pub live holds = hold.in_streets(@street_lines) + hold.in_exclusions(@listed, @excluded)

pub fn is_held_back() -> Bool { not @holds.is_empty() }

pub fn change(make_change: pure fn(edit Campaign)) { @slot.change(make_change) }

// A lock that's waiting for its town to come back was made for the old limit, so it goes too.
pub fn set_limit(minutes: WalkLimit?) {
  if @is_locked or minutes == @limit { return }
  change(it => {
    it.limit = minutes
    it.unlock()
  })
}

// This takes the place of any correction that the street has, which can't be in use.
pub fn correct(misspelled: Text, chosen: Text) {
  blocks = lock_for_correcting(misspelled, chosen)
  change_corrections(it => {
    it.corrections[misspelled] = chosen
    it.locked = copy blocks
  })
}

// The lock has to name the chosen street's blocks itself in two cases. One that another correction
// has carried isn't this one's to take. And if this replaces a correction, the doors were locked
// under the name that it chose, from which no correction leads.
fn lock_for_correcting(misspelled: Text, chosen: Text) -> List<List<Block>> {
  var renamed = Corrections()
  if @saved_corrections.get(misspelled) is some(replaced) { renamed[replaced] = chosen }
  if renamed.is_empty() and not @corrections.values().has(chosen) { return @saved_lock }
  blocks = succession.carried(@carried_lock, @given_up, @town.blocks, renamed)
  succession.with_street(@saved_lock, blocks, chosen)
}

pub fn remove_correction(misspelled: Text) {
  change_corrections(it => it.corrections.retain((street, _) => street != misspelled))
}

// The doors decide where a late block goes, and which part a locked packet keeps if it's cut in
// two. If a locked packet would lose a door that way, the locked ones are saved as they stood.
fn change_corrections(make_change: pure fn(edit Campaign)) {
  if not @is_locked { return change(make_change) }
  (old_survey, old_lock, earlier) = (copy @survey, copy @carried_lock, copy @locked_blocks)
  var wanted = copy @territories[..earlier.size]
  change(make_change)

  // A block that goes back to its own packet is no loss to one that only had it meanwhile.
  if succession.has_gained(old_lock, @carried_lock) {
    wanted = reunion.after_carrying(@survey, @carried_lock, wanted)
    change(it => it.interim = [])
  }

  if @is_locked and fitting.keeps_doors(@survey, wanted, @territories) { return }
  blocks = fitting.renewed(old_survey, wanted, carried(earlier))
  if not reunion.lacks_a_street(@town, @saved_lock) { return save_lock(blocks, @locked_holders) }

  // A later correction may need the lock as it was printed, so this is saved beside it.
  (kept, _) = succession.pruned(blocks, @given_up, @town.blocks, @corrections)
  change(it => it.interim = copy kept)
}

pub fn can_hand_over(block: BlockId, to: Size) -> Bool {
  handover.moved(@survey, @territories, block, to) is not none
}

// A move locks the territories, or the next search would undo it.
pub fn hand_over(block: BlockId, to: Size) {
  lock_as(handover.moved(@survey, @territories, block, to) else return, @holders)
}

// Giving a packet away locks them too.
pub fn give(packet: Size, volunteer: Size) {
  var chosen_holders = copy @holders
  chosen_holders[packet] = volunteer
  lock_as(@territories, chosen_holders)
}

// The last volunteer with a locked packet, if this number would leave them out.
pub fn dropped_by(count: Volunteers) -> Size? {
  if @is_locked { @holders.filter(holder => holder >= count).max() } else { none }
}

pub fn set_volunteers(count: Volunteers) {
  if dropped_by(count) is not none { return }

  // The packets that late blocks have started are saved first, or a newcomer would take them.
  if @is_locked { lock() }
  change(it => it.volunteers = count)
}

pub fn lock() { lock_as(@territories, @holders) }

fn lock_as(chosen: [List<BlockId>], chosen_holders: [Size]) {
  if chosen.is_empty() { return }
  save_lock(fitting.renewed(@survey, chosen, @locked_blocks), chosen_holders)
}

fn save_lock(blocks: [List<Block>], chosen_holders: [Size]) {
  (kept, spare) = succession.pruned(blocks, @given_up, @town.blocks, @corrections)
  change(it => {
    it.locked = copy kept
    it.given_up = copy spare
    it.interim = []
    it.holders = chosen_holders
  })
}

pub action unlock() {
  skip if running

  is_agreed = await dialog.confirm(
    "Share the town out afresh?",
    detail: "Blocks may change hands, so sheets that you've printed may no longer match.",
    accept: "Share afresh",
  )
  if is_agreed { change(it => it.unlock()) }
}

pub fn start_afresh() { replace_campaign(Campaign {}) }

pub fn load_example() { replace_campaign(example_campaign) }

action replace_campaign(next: Campaign) {
  skip if running

  // Trying another split is no work to lose.
  entered = Campaign { ..@saved, seed: 0 }
  has_nothing_to_lose = entered == example_campaign or entered == Campaign {}
  is_agreed = has_nothing_to_lose
    or await dialog.confirm(
      "Discard your lists?",
      detail: "Your lists, territories, names and settings will be removed from this browser.",
      accept: "Discard",
      is_destructive: true,
    )
  if is_agreed { @slot.set(next) }
}
