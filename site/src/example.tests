import ./rules/balance
import ./rules/helpers { survey_of }

test "each of the example's twelve walks is within a tenth of the average" {
  survey = survey_of(streets, addresses())
  efforts = balance.propose(survey, 12, each(0..6)).map(territory => survey.effort(territory))
  average = efforts.sum() / 12
  expect efforts.size == 12
  expect efforts.filter(effort => (effort - average).abs() > average / 10) == []
}
