// The longest that one walk should take.
import ./block { BlockId }
import ./survey { Survey }

// In minutes.
pub type WalkLimit = Int where 5 <= it <= 600, "Give a whole number of minutes, from 5 to 600."

pub fn read(text: Str) -> WalkLimit? { WalkLimit.of(try text.trim().to_int()) }

// A territory's estimate in seconds, before any rounding.
pub spec fn estimate(survey: Survey, territory: [BlockId]) -> Int {
  territory.sum(block => survey.seconds.get(block) else 0)
}

pub spec fn is_within(survey: Survey, territory: [BlockId], minutes: Int) -> Bool {
  estimate(survey, territory) <= minutes * 60
}

pub fn in_seconds(limit: WalkLimit) -> Int { 60 * limit }

// A block is never shared, so one that's too long may be a packet by itself.
pub fn is_allowed(survey: Survey, territory: [BlockId], limit: WalkLimit) -> Bool {
  territory.size == 1 or survey.effort(territory) <= in_seconds(limit)
}
