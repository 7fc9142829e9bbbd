import ./helpers { houses, oak_street, straight_street, survey_of }
import ./made_up { Crew }

fn shares(survey: Survey, volunteers: Volunteers) -> List<Territory> {
  propose(survey, volunteers, 0).map(territory => territory.sorted())
}

test "a street is cut where the effort is even, not where the blocks are" {
  // Walking a block takes as long as four houses, so these weigh 24, 12, 12, 8, 8 and 8.
  expect shares(oak_street([20, 8, 8, 4, 4, 4]), 3) == [[0], [1, 2], [3, 4, 5]]
}

test "a block with no doors is only walked if it leads to some" {
  expect shares(oak_street([0, 3, 0, 3, 0]), 1) == [[1, 2, 3]]
}

test "nobody is given a territory with no doors" {
  expect shares(oak_street([3, 0, 3]), 12) == [[0], [2]]
  expect shares(oak_street([0, 0]), 12).is_empty()
}

test "districts get volunteers by their effort, and the smallest is the first to go without" {
  survey = survey_of(
    straight_street("Elm St", 2) + straight_street("Oak St", 4),
    houses("Elm St", [1, 1]) + houses("Oak St", [20, 20, 20, 20]),
  )
  expect shares(survey, 3) == [[0, 1], [2, 3], [4, 5]]
  expect shares(survey, 1) == [[2, 3, 4, 5]]
}

type Houses = Size where it <= 30

test "two volunteers get the fairest cut that a street has" (counts: [Houses; 6]) {
  survey = oak_street(counts.map(count => count + 1))
  gaps =
    List.filled_by(5, at => (survey.seconds[..at + 1].sum() - survey.seconds[at + 1..].sum()).abs())
  [first, second] = propose(survey, 2, 0) else panic("there are two territories")

  // Compactness may cost up to a fiftieth of the work.
  gap = (survey.effort(first) - survey.effort(second)).abs()
  expect gaps.all(other => gap <= other + survey.seconds.sum() / 50)
}

test "the search is lawful, and only leaves out an area when the volunteers run out" (
  seed: u32,
  volunteers: Crew,
) {
  survey = made_up.survey(seed)
  territories = propose(survey, volunteers, seed, rounds: 10)
  made_up.expect_lawful(survey, territories)
  expect territories.all(territory => territory.any(block => survey.has_doors(block)))

  // An area is known by its lowest block.
  area_of =
    List.filled_by(survey.town.blocks.size, block => made_up.reached(survey, [block]).keys().min())
  with_doors = List.filled_by(area_of.size, block => block).filter(block => survey.has_doors(block))
  areas = Set.of(with_doors.map(block => area_of[block]))
  expect territories.size == min(volunteers, with_doors.size)
  expect Set.of(territories.map(territory => area_of[territory[0]])).size
    == min(volunteers, areas.size)
}
