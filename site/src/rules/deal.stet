// Says which volunteer has each packet, when a walk limit lets one volunteer have several.
import ./limit { estimate }
import ./survey { Survey }
import ./territory { Territory }
import ./volunteers { Volunteers }

// A packet's blocks, and who walks them. Volunteers count from 0.
pub data Assignment { territory: Territory, volunteer: Size }

pub fn territories_of(packets: [Assignment]) -> List<Territory> { packets.map(it => it.territory) }

pub spec fn total_of(survey: Survey, packets: [Assignment], volunteer: Int) -> Int {
  packets.sum(packet => if packet.volunteer == volunteer {
    estimate(survey, packet.territory)
  } else {
    0
  })
}

// No volunteer's total exceeds another's by more than any packet of their own.
pub spec fn is_even(survey: Survey, packets: [Assignment], volunteers: Int) -> Bool {
  every packet in packets {
    every other in 0..volunteers {
      total_of(survey, packets, packet.volunteer) - total_of(survey, packets, other)
        <= estimate(survey, packet.territory)
    }
  }
}

// With no limit, each volunteer has the packet of their own number.
pub fn one_each(territories: [Territory]) -> List<Assignment> {
  List.filled_by(territories.size, at => Assignment { territory: territories[at], volunteer: at })
}

// Gives each territory to its saved holder. Volunteers can be dropped while the lists are of
// another town and nothing is locked, so one who has gone is replaced by the least busy.
pub fn held_by(
  survey: Survey,
  territories: [Territory],
  holders: [Size],
  volunteers: Volunteers,
) -> List<Assignment> {
  claim result.size == territories.size
  claim every at, packet in result {
    packet.territory == territories[at]
      and packet.volunteer < volunteers
      and if at < holders.size and holders[at] < volunteers { packet.volunteer == holders[at] }
  }

  var loads = List.filled(volunteers, 0), packets = List<Assignment>()
  for at, territory in territories {
    if holder_of(holders, at, volunteers) is some(kept) { loads[kept] += survey.effort(territory) }
  }

  for at, territory in territories {
    kept = holder_of(holders, at, volunteers)
    volunteer = kept else least_busy(loads)
    if kept is none { loads[volunteer] += survey.effort(territory) }
    packets.push(Assignment { territory, volunteer })
  }

  packets
}

fn holder_of(holders: [Size], packet: Size, volunteers: Volunteers) -> Size? {
  holder = try holders.get(packet)
  if holder < volunteers { holder } else { none }
}

// The seconds that each volunteer has to do.
pub fn totals(survey: Survey, packets: [Assignment], volunteers: Volunteers) -> List<Int> {
  claim result.size == volunteers
  claim every volunteer, total in result { total == total_of(survey, packets, volunteer) }

  var seconds = List.filled(volunteers, 0)
  for packet in packets { seconds[packet.volunteer] += survey.effort(packet.territory) }

  seconds
}

// The volunteer with the least to do, or the first of those who tie.
pub fn least_busy(totals: [Int]) -> Size {
  require not totals.is_empty()
  claim result < totals.size
  claim every other, total in totals {
    totals[result] < total or (totals[result] == total and result <= other)
  }

  var least: Size = 0
  for volunteer, total in totals {
    if total < totals[least] { least = volunteer }
  }

  least
}

// Passes packets to whoever has the least to do, for as long as that narrows a gap.
pub fn evened_out(
  survey: Survey,
  take packets: List<Assignment>,
  volunteers: Volunteers,
) -> List<Assignment> {
  claim is_even(survey, result, volunteers) and result.size == (old packets).size
  claim every at, before in old packets {
    result[at].territory == before.territory
      and (result[at].volunteer < volunteers or result[at].volunteer == before.volunteer)
  }

  loop {
    loads = totals(survey, packets, volunteers)
    taker = least_busy(loads)
    spare = packets.find_where(
      packet => loads[packet.volunteer] - loads[taker] > survey.effort(packet.territory)
    ) else return packets
    packets[spare].volunteer = taker
  }
}

// Puts the packets in order, volunteer by volunteer.
pub fn numbered(take packets: List<Assignment>) -> List<Assignment> {
  claim is_permutation(result, old packets)
  claim every at in 1..result.size { result[at - 1].volunteer <= result[at].volunteer }

  packets.sort_by(packet => packet.territory.min() else 0)
  packets.sort_by(packet => packet.volunteer)
  packets
}
