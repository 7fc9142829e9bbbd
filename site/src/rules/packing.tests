import graph
import ./helpers { grid, oak_street, straight_street, survey_of }
import ./made_up { Crew, Minutes }
import ./street_list { StreetList }

// Each volunteer's packets.
fn shares(survey: Survey, volunteers: Volunteers, limit: WalkLimit) -> List<List<Territory>> {
  packets = propose(survey, volunteers, limit, 0)
  List.filled_by(
    volunteers,
    volunteer => packets
      .filter(packet => packet.volunteer == volunteer)
      .map(packet => packet.territory.sorted()),
  )
}

test "a packet may take just the limit, and no more" {
  row = oak_street([20, 20, 20, 20])
  expect shares(row, 1, 36) == [[[0, 1], [2, 3]]]
  expect shares(row, 1, 35) == [[[0], [1], [2], [3]]]
}

test "the limit is for the estimate before it's rounded" {
  // These take 35 minutes and a quarter.
  expect shares(oak_street([20, 19]), 1, 35) == [[[0], [1]]]
}

test "nobody goes without, even where that makes the totals no fairer" {
  expect shares(oak_street([99, 1, 1, 1]), 4, 600) == [[[0]], [[1]], [[2]], [[3]]]
  expect shares(oak_street([99, 1, 1, 1]), 3, 600).all(own => own.size == 1)
}

test "a limit that a fair split already keeps to changes no territory" {
  survey = oak_street([20, 8, 8, 4, 4, 4])
  expect propose(survey, 3, 18, 0) == deal.one_each(balance.propose(survey, 3, 0))
}

expect propose(oak_street([0, 0]), 3, 60, 0) == []

test "the search is lawful, keeps to the limit and leaves no block or volunteer out, in any town" (
  seed: u32,
  volunteers: Crew,
  limit: Minutes,
) {
  survey = made_up.survey(seed)
  packets = propose(survey, volunteers, limit, seed, rounds: 30)
  territories = packets.map(packet => packet.territory)
  made_up.expect_lawful(survey, territories)
  expect territories.all(it => it.size == 1 or survey.effort(it) <= 60 * limit)
  expect territories.all(it => it.any(block => survey.has_doors(block)))
  expect survey.blocks_with_doors().all(block => territories.flatten().has(block))
  expect territories.size >= min(volunteers, survey.blocks_with_doors().size)
}

fn are_fair(totals: [Int]) -> Bool {
  totals.all(total => 9 * totals.sum() <= 10 * total * totals.size <= 11 * totals.sum())
}

// Tries every way to deal packets of these lengths.
fn can_deal(lengths: [Int], edit totals: List<Int>) -> Bool {
  first = lengths.first() else return are_fair(totals)
  for volunteer in 0..totals.size {
    totals[volunteer] += first
    is_dealt = can_deal(lengths[1..], edit totals)
    totals[volunteer] -= first
    if is_dealt { return true }
  }

  false
}

// Every way to put this many blocks into groups.
fn groupings(blocks: Size) -> List<List<Territory>> {
  if blocks == 0 { return [[]] }
  var found = List<List<Territory>>()
  for groups in groupings(blocks - 1) {
    for at in 0..=groups.size {
      var larger = copy groups
      if at == groups.size { larger.push([]) }
      larger[at].push(blocks - 1)
      found.push(larger)
    }
  }

  found
}

fn can_be_packet(survey: Survey, group: Territory, limit: WalkLimit) -> Bool {
  piece =
    graph.reachable(group[..1], block => survey.town.neighbors[block].filter(it => group.has(it)))
  piece.size == group.size and (group.size == 1 or survey.effort(group) <= 60 * limit)
}

// A search promises nothing, so these are fixed towns and not generated ones.
test "in small towns, the search is fair whenever that's possible, and with the fewest packets" {
  set_time_limit(120s)
  var rng = random.new(each(0..60)), addresses = ""
  courts = straight_street("Oak", 4) + "0 Ash\n0 Yew"
  streets = [grid(2, 3), straight_street("Oak", 6), courts][rng.below(3)]
  for block in StreetList.read(streets).blocks {
    for house in 1..=rng.between(1, 40) { addresses.add("{block.low + house} {block.street}\n") }
  }

  survey = survey_of(streets, addresses)
  (volunteers, limit) = (rng.between(1, 3), rng.between(20, 120))
  fewest = groupings(survey.doors.size)
    .filter(groups => groups.all(group => can_be_packet(survey, group, limit)))
    .filter(groups => {
      var totals = List.filled(volunteers, 0)
      can_deal(groups.map(group => survey.effort(group)), edit totals)
    })
    .map(groups => groups.size)
    .min()

  packets = propose(survey, volunteers, limit, 0)
  is_fair = are_fair(deal.totals(survey, packets, volunteers))
  expect fewest == if is_fair { packets.size } else { none }
}
