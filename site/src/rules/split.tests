import ./helpers { grid, survey_of }
import ./made_up { Crew, Minutes }
import ./packing { propose }
import ./street_list { StreetList }

test "a fresh split has the search's packets, dealt and numbered by the rules, in any town" (
  seed: u32,
  volunteers: Crew,
  limit: Minutes,
) {
  survey = made_up.survey(seed)
  proposed = propose(survey, volunteers, limit, seed, rounds: 30)
  packets = settled(survey, proposed, volunteers, limit)
  expect packets.map(it => it.territory).sorted() == proposed.map(it => it.territory).sorted()

  holders = packets.map(packet => packet.volunteer)
  expect holders == holders.sorted()
  expect Set.of(holders).size == min(volunteers, survey.blocks_with_doors().size)

  totals = deal.totals(survey, packets, volunteers)
  for packet in packets {
    expect totals.all(other => totals[packet.volunteer] - other <= survey.effort(packet.territory))
  }
}

test "a grid of 480 blocks makes 120 to 144 packets of up to 90 minutes, and fair totals" {
  set_time_limit(120s)
  var addresses = ""
  for block in StreetList.read(grid(16, 16)).blocks {
    for house in 1..=23 { addresses.add("{block.low + house} {block.street}\n") }
  }

  survey = survey_of(grid(16, 16), addresses)
  packets = settled(survey, propose(survey, 12, 90, each(0..3)), 12, 90)
  made_up.expect_lawful(survey, packets.map(packet => packet.territory))

  // Each block takes 20 minutes and a quarter, so the average is 40 blocks.
  expect 120 <= packets.size <= 144 and packets.all(packet => packet.territory.size <= 4)
  expect packets.sum(packet => packet.territory.size) == 480
  expect deal.totals(survey, packets, 12).all(total => 36 * 1215 <= total <= 44 * 1215)
}
