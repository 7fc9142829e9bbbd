import ./growth { none_taken }
import ./helpers { oak_street }
import ./made_up

// Walking a block takes 180 seconds, and each house 45.
fn carved(counts: [Size], start: BlockId, allowed: Int) -> Territory {
  survey = oak_street(counts)
  var is_taken = none_taken(survey), rng = random.new(0)
  carve(survey, start, allowed, edit is_taken, edit rng).sorted()
}

test "a packet takes blocks up to the very second that's allowed" {
  expect carved([4, 4, 4], 0, 720) == [0, 1]
  expect carved([4, 4, 4], 0, 719) == [0]
}

test "a block that's too long is taken if it's the start, and otherwise passed over" {
  expect carved([4, 90, 4], 1, 720) == [1]
  expect carved([4, 4, 90, 1], 1, 1000) == [0, 1]
}

test "an empty block counts, and is only taken on the way to doors" {
  expect carved([0, 4, 0, 4, 0], 1, 900) == [1, 2, 3]
  expect carved([0, 4, 0, 4, 0], 1, 899) == [1]
}

test "packets that are carved in turn are connected, apart and short enough, in any town" (
  seed: u32,
  allowed: u16,
) {
  survey = made_up.survey(seed)
  var is_taken = none_taken(survey), rng = random.new(seed), territories = List<Territory>()
  var free = survey.blocks_with_doors()
  while not free.is_empty() {
    start = outlying(survey, free, is_taken, edit rng)
    territory = carve(survey, start, allowed % 4000, edit is_taken, edit rng)
    expect territory == [start] or survey.effort(territory) <= allowed % 4000
    free.retain(block => not territory.has(block))
    territories.push(territory)
  }

  made_up.expect_lawful(survey, territories)
  for block, is_marked in is_taken { expect is_marked == territories.flatten().has(block) }
}
