import ./rules/balance
import ./rules/deal
import ./rules/helpers { survey_of }
import ./rules/packing
import ./rules/split

test "each of the example's twelve walks is within a tenth of the average" {
  survey = survey_of(streets, addresses())
  efforts = balance.propose(survey, 12, each(0..6)).map(territory => survey.effort(territory))
  average = efforts.sum() / 12
  expect efforts.size == 12
  expect efforts.filter(effort => (effort - average).abs() > average / 10) == []
}

test "with a limit of 45, every split of the example has at most 26 packets and fair totals" {
  survey = survey_of(streets, addresses())
  packets = split.settled(survey, packing.propose(survey, 12, 45, each(0..12)), 12, 45)
  expect packets.size <= 26 and packets.all(packet => survey.effort(packet.territory) <= 45 * 60)

  totals = deal.totals(survey, packets, 12)
  average = totals.sum() / 12
  expect totals.filter(total => (total - average).abs() > average / 10) == []
}
