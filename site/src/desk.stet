// The page's state: the saved campaign, and each stage that's worked out from it.
import storage
import widgets/dialog
import ./example
import ./map/drawing
import ./map/road
import ./map/shading
import ./rules/balance
import ./rules/block { BlockId }
import ./rules/campaign { Campaign }
import ./rules/correction
import ./rules/deal { Assignment }
import ./rules/edition
import ./rules/exclusions { Exclusions }
import ./rules/handover
import ./rules/hold
import ./rules/ledger
import ./rules/limit { WalkLimit }
import ./rules/listing { Listing }
import ./rules/lock/lock { Situation }
import ./rules/merges
import ./rules/packing
import ./rules/plan { Plan }
import ./rules/problems
import ./rules/report
import ./rules/roll
import ./rules/split
import ./rules/street_list { StreetList }
import ./rules/survey { Survey }
import ./rules/town { Town }
import ./rules/volunteers { Volunteers }

const example_campaign = example.campaign()

live slot = storage.slot("campaign", example_campaign, from_text: edition.read)

pub live saved = @slot.value
pub live is_example = @saved.has_lists_of(example_campaign)

// Each stage reads only its own part, so that typing a title doesn't redo the whole plan.
live addresses = @saved.addresses
live exclusions = @saved.exclusions
live streets = @saved.streets
live saved_corrections = @saved.corrections
pub live pace = @saved.pace
live volunteers = @saved.volunteers
pub live limit = @saved.limit
live seed = @saved.seed
live saved_lock = @saved.lock.value

live street_lines = StreetList.read(@streets)
pub live town = Town(@street_lines)
pub live corrections = correction.in_use(@saved_corrections, @town.blocks)
live written = Listing.read(@addresses)
pub live listed = @written.corrected(@corrections)
pub live excluded = Exclusions.read(@exclusions, @written, corrections: @corrections)
pub live eligible = roll.eligible(@listed.doors(), @excluded.doors())
pub live survey = Survey(@town, @eligible, @pace)

live situation = Situation {
  survey: @survey,
  saved_corrections: @saved_corrections,
  corrections_in_use: @corrections,
  volunteers: @volunteers,
  limit: @limit,
}

live locked_packets = @saved_lock.fitted(@situation)

live fresh_packets = if @limit is some(limit) {
  split.settled(@survey, packing.propose(@survey, @volunteers, limit, @seed), @volunteers, limit)
} else {
  deal.one_each(balance.propose(@survey, @volunteers, @seed))
}

pub live is_locked = @locked_packets is not none
live packets = @locked_packets else @fresh_packets
live territories = deal.territories_of(@packets)
live holders = @packets.map(packet => packet.volunteer)
pub live plan = Plan(@town, @eligible, @territories)

pub live summaries = report.summaries(@survey, @plan, @holders, @limit)

pub live workloads =
  report.workloads(@summaries, if @limit is none { @summaries.size } else { @volunteers })

live unread = roll.unread_except(@listed, @excluded)
pub live unplaced = report.unplaced(@town, @plan, @unread)
pub live unknown_streets = correction.unknown_streets(@plan.unplaced, @town.blocks)
pub live known_streets = correction.choices(@town.blocks)

pub live ledger_rows = ledger.rows(@listed, @plan, @unread)

pub live excluded_count =
  (Set.of(@listed.doors()).size - @eligible.size) + (@listed.unread.size - @unread.size)

pub live roads = road.roads(@town)
pub live barriers = drawing.barriers(@town, @roads)

pub live shades = if @limit is none {
  shading.repeating(@territories.size)
} else {
  shading.distinct(@town, @territories)
}

pub live address_problems =
  problems.in_addresses(@listed, merged: merges.in_listing(@written, @corrections))

pub live exclusion_problems = problems.in_exclusions(@listed, @excluded)
pub live street_problems = problems.in_streets(@street_lines, @survey)

pub live holds = hold.in_streets(@street_lines) + hold.in_exclusions(@listed, @excluded)

pub fn is_held_back() -> Bool { not @holds.is_empty() }

pub fn change(make_change: pure fn(edit Campaign)) { @slot.change(make_change) }

// A lock that's waiting for its town to come back was made for the old limit, so it goes too.
pub fn set_limit(minutes: WalkLimit?) {
  if @is_locked or minutes == @limit { return }
  change(it => {
    it.limit = minutes
    it.unlock()
  })
}

// This takes the place of any correction that the street has, which can't be in use.
pub fn correct(misspelled: Text, chosen: Text) {
  change_corrections(it => it.corrections[misspelled] = chosen)
}

pub fn remove_correction(misspelled: Text) {
  change_corrections(it => it.corrections.retain((street, _) => street != misspelled))
}

// The lock needs the survey on both sides of the change. So the change is saved first, and the
// stages above make the new one, which would be slow to work out twice in a large town.
fn change_corrections(make_change: pure fn(edit Campaign)) {
  before = copy @situation
  change(make_change)
  next = @saved_lock.after_correcting(before, @situation)
  if next != @saved_lock { change(it => it.set_lock(next)) }
}

pub fn can_hand_over(block: BlockId, to: Size) -> Bool {
  handover.moved(@survey, @territories, block, to) is not none
}

// A move locks the territories, or the next search would undo it.
pub fn hand_over(block: BlockId, to: Size) {
  moved = handover.moved(@survey, @territories, block, to) else return
  lock_as(List.filled_by(moved.size, at => Assignment { ..@packets[at], territory: moved[at] }))
}

// Giving a packet away locks them too.
pub fn give(packet: Size, volunteer: Size) {
  var given = copy @packets
  given[packet].volunteer = volunteer
  lock_as(given)
}

// The last volunteer with a locked packet, if this number would leave them out.
pub fn dropped_by(count: Volunteers) -> Size? {
  if @is_locked { @holders.filter(holder => holder >= count).max() } else { none }
}

pub fn set_volunteers(count: Volunteers) {
  if dropped_by(count) is not none { return }

  // The packets that late blocks have started are saved first, or a newcomer would take them.
  if @is_locked { lock() }
  change(it => it.volunteers = count)
}

pub fn lock() { lock_as(@packets) }

fn lock_as(chosen: [Assignment]) {
  if chosen.is_empty() { return }
  next = @saved_lock.renewed(@situation, chosen)
  change(it => it.set_lock(next))
}

pub action unlock() {
  skip if running

  is_agreed = await dialog.confirm(
    "Share the town out afresh?",
    detail: "Blocks may change hands, so sheets that you've printed may no longer match.",
    accept: "Share afresh",
  )
  if is_agreed { change(it => it.unlock()) }
}

pub fn start_afresh() { replace_campaign(Campaign {}) }

pub fn load_example() { replace_campaign(example_campaign) }

action replace_campaign(next: Campaign) {
  skip if running

  // Trying another split is no work to lose.
  entered = Campaign { ..@saved, seed: 0 }
  has_nothing_to_lose = entered == example_campaign or entered == Campaign {}
  is_agreed = has_nothing_to_lose
    or await dialog.confirm(
      "Discard your lists?",
      detail: "Your lists, territories, names and settings will be removed from this browser.",
      accept: "Discard",
      is_destructive: true,
    )
  if is_agreed { @slot.set(next) }
}
