import graph
import ./balance { propose }
import ./block { Block }
import ./helpers { houses, straight_street, survey_of }
import ./lock/fitting
import ./made_up { Crew }

// Blocks 0 to 2 are a street, and block 3 turns off the middle of block 1.
fn with_mews() -> Survey {
  survey_of("{straight_street("Oak", 3)}100 Oak, 0 Mews", "{houses("Oak", [1, 1, 1])}1 Mews")
}

test "a border block can go to the territory beside it" {
  expect moved(with_mews(), [[0, 1], [2], [3]], 1, 1) == [[0], [2, 1], [3]]
}

test "a move can't jump a gap, split a territory or empty one" {
  expect moved(with_mews(), [[0, 1, 2], [3]], 0, 1) is none
  expect moved(with_mews(), [[0, 1, 2], [3]], 1, 1) is none
  expect moved(with_mews(), [[0, 1, 2], [3]], 3, 0) is none
}

fn owners(survey: Survey, territories: [Territory]) -> List<Int?> {
  List.filled_by(survey.town.blocks.size, block => if survey.has_doors(block) {
    territories.find_where(it => it.has(block))
  } else {
    none
  })
}

// The rule for a move, written plainly.
fn is_allowed(survey: Survey, territories: [Territory], block: BlockId, to: Size) -> Bool {
  from = owners(survey, territories)[block] else return false
  neighbors = survey.town.neighbors
  rest = territories[from].filter(other => other != block)
  from != to
    and territories[to].any(other => neighbors[block].has(other))
    and rest.any(other => survey.has_doors(other))
    and graph.reachable(rest[..1], it => neighbors[it].filter(other => rest.has(other))).size
      == rest.size
}

test "just the allowed moves are offered, and each is saved with no other door changing hands" (
  seed: u32,
  volunteers: Crew,
) {
  survey = made_up.survey(seed)
  var territories = propose(survey, volunteers, seed, rounds: 10), saved = List<List<Block>>()
  for block in 0..survey.town.blocks.size {
    for to in 0..territories.size {
      outcome = moved(survey, territories, block, to)
      expect (outcome is not none) == is_allowed(survey, territories, block, to)
      after = outcome else continue

      var expected = owners(survey, territories)
      expected[block] = to
      saved = fitting.renewed(survey, after, saved)
      territories = fitting.restore(survey, saved) else []
      expect owners(survey, territories) == expected
      made_up.expect_lawful(survey, territories)
    }
  }
}
