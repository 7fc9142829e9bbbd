// Shares a town out afresh under a walk limit.
import ./deal { Assignment, evened_out, is_even, numbered }
import ./intake { leaves_none_out, take_in }
import ./limit { WalkLimit, is_allowed, is_within }
import ./survey { Survey }
import ./volunteers { Volunteers }

// The search only proposes, so the rules are kept here, whatever it says.
pub fn settled(
  survey: Survey,
  proposed: [Assignment],
  volunteers: Volunteers,
  limit: WalkLimit,
) -> List<Assignment> {
  // Only a single block is ever over the limit, and every block with doors is in a packet.
  claim every packet in result {
    packet.territory.size == 1 or is_within(survey, packet.territory, limit)
  }

  claim leaves_none_out(survey, result)

  // Each packet has a volunteer, they're dealt evenly, and they come volunteer by volunteer.
  claim every packet in result { packet.volunteer < volunteers }
  claim is_even(survey, result, volunteers)
  claim every at in 1..result.size { result[at - 1].volunteer <= result[at].volunteer }

  kept = proposed.filter(
    packet => packet.volunteer < volunteers and is_allowed(survey, packet.territory, limit)
  )
  numbered(evened_out(survey, take_in(survey, kept, volunteers, limit), volunteers))
}
