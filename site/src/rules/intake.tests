import ./helpers { houses, straight_street, survey_of }

// Each block of Oak St takes 18 minutes, and each court 3 and three quarters.
fn town() -> Survey {
  survey_of(
    straight_street("Oak St", 5) + "0 Ash Ct\n0 Elm Ct",
    houses("Oak St", [20, 20, 20, 20, 20]) + "1 Ash Ct\n1 Elm Ct",
  )
}

fn taken_in(packets: [(Territory, Size)], limit: WalkLimit) -> List<(Territory, Size)> {
  take_in(
    town(),
    packets.map(((territory, volunteer)) => Assignment { territory, volunteer }),
    2,
    limit,
  ).map(packet => (packet.territory, packet.volunteer))
}

test "a block joins a packet that it meets, up to the very limit, and so does the one beyond it" {
  expect taken_in([([0, 1, 2], 0), ([5], 1), ([6], 1)], 90)
    == [([0, 1, 2, 3, 4], 0), ([5], 1), ([6], 1)]
  expect taken_in([([0, 1, 2], 0), ([5], 1), ([6], 1)], 89)
    == [([0, 1, 2, 3], 0), ([5], 1), ([6], 1), ([4], 1)]
}

test "a block that two packets have room for goes to the less busy volunteer" {
  expect taken_in([([0, 1], 0), ([3, 4], 1), ([5], 0), ([6], 0)], 60)[..2]
    == [([0, 1], 0), ([3, 4, 2], 1)]
}

test "each new packet is for the volunteer with the least to do, or the first in a tie" {
  expect taken_in([], 36) == [([0, 1], 0), ([2, 3], 1), ([4], 0), ([5], 1), ([6], 1)]
}

test "a packet that's over stays whole and takes nothing, and a long block starts one by itself" {
  expect taken_in([([0, 1, 2], 1)], 10) == [([0, 1, 2], 1), ([3], 0), ([4], 0), ([5], 0), ([6], 0)]
}

test "a block doesn't meet a packet through an empty one" {
  survey = survey_of(straight_street("Oak St", 3), houses("Oak St", [1, 0, 1]))
  expect take_in(survey, deal.one_each([[0]]), 2, 600) == deal.one_each([[0], [2]])
}
