import graph
import ../balance { propose }
import ../deal { territories_of }
import ../effort { Pace }
import ../helpers { houses, straight_street, survey_of }
import ../listing { Listing }
import ../made_up { Crew, Minutes }
import ../packing
import ../split

// Locks an uneven split of a street's first four blocks, and fits it to these junctions.
fn restored(streets: Str) -> List<Territory>? {
  addresses = houses("Oak", [1, 1, 1, 1, 1])
  locked = by_name(survey_of(straight_street("Oak", 4), addresses).town, [[0, 1, 2], [3]])
  restore(survey_of(streets, addresses), locked)
}

test "locked territories stay as they are, and a new block joins its neighbor" {
  expect restored(straight_street("Oak", 4)) == [[0, 1, 2], [3]]
  expect restored(straight_street("Oak", 5)) == [[0, 1, 2], [3, 4]]
}

test "a new barrier wins over the lock" {
  expect restored("0 Oak, 100 Oak\n100 Oak | 200 Oak\n200 Oak, 300 Oak") == [[0, 1], [3, 2]]
  expect restored("0 Oak | 100 Oak\n100 Oak, 200 Oak\n200 Oak, 300 Oak") == [[1, 2], [3]]
}

test "a territory that's cut in two keeps its doors, and not a longer part that has none" {
  saved = by_name(survey_of(straight_street("Oak", 4), "").town, [[0, 1, 2, 3]])
  cut = survey_of("0 Oak | 100 Oak\n100 Oak, 200 Oak\n200 Oak, 300 Oak", "1 Oak")
  expect restore(cut, saved) == [[0]]
}

expect restored(straight_street("Elm", 4)) is none

// A correction saves a territory by the old doors, which may be none.
test "a territory with no doors yet is saved, and not a longer piece of its lock that has none" {
  cut = survey_of("0 Oak | 100 Oak\n100 Oak, 200 Oak\n200 Oak, 300 Oak", "")
  expect renewed(cut, [[0]], by_name(cut.town, [[0, 1, 2, 3]])) == by_name(cut.town, [[0]])
}

test "a lock outlasts a print with half of the junctions, but not one of another town" {
  addresses = houses("Oak", [1, 1, 1, 1]) + houses("Elm", [1, 1])
  whole = survey_of(straight_street("Oak", 4), addresses)
  saved = by_name(whole.town, [[0, 1], [2], [3]])

  half = survey_of(straight_street("Oak", 2), addresses)
  expect restore(whole, renewed(half, restore(half, saved) else [], saved)) == [[0, 1], [2], [3]]

  other = survey_of(straight_street("Elm", 2), addresses)
  expect renewed(other, [[0, 1]], saved) == by_name(other.town, [[0, 1]])
}

test "locking alone changes no territory, in any town" (seed: u32, volunteers: Crew) {
  survey = made_up.survey(seed)
  proposed = propose(survey, volunteers, seed, rounds: 10)
  expect (restore(survey, renewed(survey, proposed, [])) else []) == proposed
}

test "locking again after a late change changes no territory" (seed: u32, volunteers: Crew) {
  before = made_up.survey(seed)
  saved = by_name(before.town, propose(before, volunteers, seed, rounds: 10))
  after = made_up.changed_survey(seed)
  fitted = restore(after, saved) else return
  expect restore(after, renewed(after, fitted, saved)) == fitted
}

test "after any late change, a locked volunteer keeps some doors, and none in reach is left out" (
  seed: u32,
  volunteers: Crew,
) {
  before = made_up.survey(seed)
  saved = by_name(before.town, propose(before, volunteers, seed, rounds: 10))
  after = made_up.changed_survey(seed)
  fitted = restore(after, saved) else {
    expect not saved.flatten().any(block => after.town.blocks.has(block))
    return
  }

  made_up.expect_lawful(after, fitted)
  for at, blocks in saved {
    ids = blocks.filter_map(block => after.town.blocks.find(block))
    with_doors = ids.filter(block => after.has_doors(block))
    expect with_doors.is_empty() or with_doors.any(block => fitted[at].has(block))

    piece = graph.reachable(
      ids.first_items(1),
      block => after.town.neighbors[block].filter(it => ids.has(it)),
    )
    if piece.size == ids.size { expect with_doors.all(block => fitted[at].has(block)) }
  }
}

test "a block stays with its volunteer, whichever addresses are listed at each lock" (
  seed: u32,
  volunteers: Crew,
) {
  streets = made_up.streets(seed)
  first = made_up.survey(seed)
  var saved = renewed(first, propose(first, volunteers, seed, rounds: 10), [])
  var owners = Map<BlockId, Int>()
  for change in 0..5 {
    survey = survey_of(streets, made_up.addresses(streets, seed + change))
    fitted = restore(survey, saved) else return
    for at, territory in fitted {
      for block in territory {
        if survey.has_doors(block) { expect owners.get_or_insert(block, at) == at }
      }
    }

    saved = renewed(survey, fitted, saved)
    expect restore(survey, saved) == fitted
  }
}

fn fresh(survey: Survey, volunteers: Crew, limit: Minutes, seed: Int) -> List<Assignment> {
  proposed = packing.propose(survey, volunteers, limit, seed, rounds: 30)
  split.settled(survey, proposed, volunteers, limit)
}

fn holders_of(packets: [Assignment]) -> List<Size> { packets.map(it => it.volunteer) }

test "with a limit, locking changes no packet or volunteer, at first or after late changes" (
  seed: u32,
  volunteers: Crew,
  limit: Minutes,
) {
  first = made_up.survey(seed)
  var packets = fresh(first, volunteers, limit, seed)
  if packets.is_empty() { return }
  var saved = renewed(first, territories_of(packets), [])
  expect restore_within(first, saved, holders_of(packets), volunteers, limit) == packets

  for survey in [made_up.changed_survey(seed), first, made_up.changed_survey(seed)] {
    packets = restore_within(survey, saved, holders_of(packets), volunteers, limit) else return
    made_up.expect_lawful(survey, territories_of(packets))
    saved = renewed(survey, territories_of(packets), saved)
    expect restore_within(survey, saved, holders_of(packets), volunteers, limit) == packets
  }
}

test "with a limit, late blocks go where the rules say, and locked ones stay, in any town" (
  seed: u32,
  volunteers: Crew,
  limit: Minutes,
) {
  streets = made_up.streets(seed)
  before = fresh(made_up.survey(seed), volunteers, limit, seed)
  survey = survey_of(streets, made_up.addresses(streets, seed + 1))
  saved = by_name(survey.town, territories_of(before))
  after = restore_within(survey, saved, holders_of(before), volunteers, limit) else return
  made_up.expect_lawful(survey, territories_of(after))
  expect survey.blocks_with_doors().all(block => territories_of(after).flatten().has(block))

  var totals = List.filled(volunteers, 0)
  for at, packet in after {
    seconds = survey.effort(packet.territory)
    if before.get(at) is some(locked) {
      expect packet.volunteer == locked.volunteer
      expect locked.territory.all(
        block => packet.territory.has(block) or not survey.has_doors(block)
      )
      expect seconds <= 60 * limit or packet.territory.all(block => locked.territory.has(block))
    } else {
      expect packet.volunteer == totals.find(totals.min() else 0)
      expect seconds <= 60 * limit or packet.territory.size == 1

      // No block is here that an earlier packet meets and has room for.
      for block in packet.territory {
        for earlier in territories_of(after[..at]) {
          is_met = survey.town.neighbors[block].any(other => earlier.has(other))
          expect not is_met or survey.effort(earlier) + survey.seconds[block] > 60 * limit
        }
      }
    }

    totals[packet.volunteer] += seconds
  }
}

// A correction changes only the doors, and the page saves the locked packets if any would lose one.
test "once they're saved as they stand, locked packets keep their blocks whatever the doors" (
  seed: u32,
  volunteers: Crew,
  limit: Minutes?,
) {
  first = made_up.survey(seed)
  packets = if limit is some(minutes) {
    fresh(first, volunteers, minutes, seed)
  } else {
    deal.one_each(propose(first, volunteers, seed, rounds: 10))
  }

  saved = by_name(first.town, territories_of(packets))
  before = made_up.changed_survey(seed)
  stood = (refit(before, saved, holders_of(packets), volunteers, limit) else return)[..saved.size]

  streets = before.town.blocks.map(block => "{block.low} {block.street}").join("\n")
  after = Survey(before.town, Listing.read(made_up.addresses(streets, seed + 2)).doors(), Pace {})
  fitted =
    refit(after, renewed(before, stood, saved), holders_of(packets), volunteers, limit) else []
  made_up.expect_lawful(after, fitted)
  for at, territory in stood {
    expect territory.all(block => fitted[at].has(block) or not after.has_doors(block))
  }

  expect keeps_doors(after, stood, fitted)
}

fn refit(
  survey: Survey,
  saved: [List<Block>],
  holders: [Size],
  volunteers: Crew,
  limit: Minutes?,
) -> List<Territory>? {
  minutes = limit else return restore(survey, saved)
  territories_of(try restore_within(survey, saved, holders, volunteers, minutes))
}
