// Shares a town out afresh under a walk limit.
import ./balance { Volunteers }
import ./deal { Assignment, evened_out, numbered }
import ./intake { take_in }
import ./limit { WalkLimit, is_allowed }
import ./survey { Survey }

// The search only proposes, so the rules are kept here, whatever it says.
pub fn settled(
  survey: Survey,
  proposed: [Assignment],
  volunteers: Volunteers,
  limit: WalkLimit,
) -> List<Assignment> {
  kept = proposed.filter(
    packet => packet.volunteer < volunteers and is_allowed(survey, packet.territory, limit)
  )
  numbered(evened_out(survey, take_in(survey, kept, volunteers, limit), volunteers))
}
