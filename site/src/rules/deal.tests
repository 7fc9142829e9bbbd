import ./helpers { oak_street }
import ./made_up { Crew }

// Each block is a packet, and these are their volunteers.
fn by_block(holders: [Size]) -> List<Assignment> {
  List.filled_by(holders.size, block => Assignment {
    territory: [block],
    volunteer: holders[block],
  })
}

expect least_busy([7, 3, 5, 3]) == 1

test "a volunteer's total adds up their packets, and is nothing if they have none" {
  expect totals(oak_street([20, 1, 4]), by_block([2, 0, 2]), 3) == [225, 0, 1440]
}

test "a packet whose volunteer has gone is for the least busy, counting the packets after it" {
  territories: List<Territory> = [[0], [1], [2], [3]]
  expect held_by(oak_street([4, 4, 9, 1]), territories, [5, 1, 0], 2) == by_block([1, 1, 0, 0])
}

test "a packet is passed on only if the gap is longer than it is" {
  survey = oak_street([4, 4, 4, 4])
  expect evened_out(survey, by_block([0, 0, 1]), 2) == by_block([0, 0, 1])
  expect evened_out(survey, by_block([0, 0, 0, 1]), 2) == by_block([1, 0, 0, 1])
}

test "packets are numbered volunteer by volunteer, and then along the junctions" {
  expect numbered(by_block([1, 0, 1, 0]).reversed()).map(packet => packet.territory[0])
    == [1, 3, 0, 2]
}

type Houses = Size where 1 <= it <= 99

test "once evened out, nobody leads another by more than their own shortest packet" (
  counts: [Houses; 7],
  volunteers: Crew,
) {
  survey = oak_street(counts)
  packets = evened_out(survey, by_block([0; 7]), volunteers)
  expect packets.map(packet => packet.territory) == by_block([0; 7]).map(it => it.territory)

  times = List.filled_by(
    volunteers,
    volunteer => packets
      .filter(packet => packet.volunteer == volunteer)
      .map(packet => survey.seconds[packet.territory[0]]),
  )
  for own in times {
    shortest = own.min() else panic("everybody has a packet")
    expect times.all(other => own.sum() - other.sum() <= shortest)
  }
}
