import ./balance
import ./made_up { Crew }

test "a territory's links are its blocks' neighbors within it, in any town" (
  seed: u32,
  volunteers: Crew,
) {
  survey = made_up.survey(seed)
  for own in balance.propose(survey, volunteers, seed, rounds: 10) {
    within = own.flat_map(block => survey.town.neighbors[block]).filter(other => own.has(other))
    expect links(survey.town, own) == within.size
  }
}
