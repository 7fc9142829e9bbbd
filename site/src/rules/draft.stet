// The packets that the search in packing.stet is trying, and how it judges them.
import ./deal { Assignment, least_busy }
import ./survey { Survey }
import ./territory { Territory, links }

// Costs are counted in packets.
const compactness_weight = 0.05
const evenness_weight = 10.0

// A packet, with what the search would otherwise keep working out.
pub data Piece { territory: Territory, volunteer: Size, seconds: Int, cost: F64 }

// A piece costs less as it nears the seconds that count as full, so that the search drains short
// packets into long ones. It also costs less if its blocks meet each other, and aren't a string.
pub fn Piece.new(survey: Survey, take territory: Territory, volunteer: Size, full: Int) -> Piece {
  seconds = survey.effort(territory)
  fullness = F64(min(seconds, full)) / F64(full)
  compactness = compactness_weight * F64(links(survey.town, territory)) / F64(territory.size)
  cost = 1.0 - fullness * fullness - compactness
  Piece { territory, volunteer, seconds, cost }
}

// Some or all of the pieces, and every volunteer's total with the rest included.
pub data Draft { pieces: List<Piece>, totals: List<Int> }

pub fn Draft.add(edit self, take piece: Piece) {
  @totals[piece.volunteer] += piece.seconds
  @pieces.push(piece)
}

// Gives each piece to whoever has the least to do, starting with the longest.
pub fn Draft.deal_out(edit self, pieces: [Piece]) {
  for piece in pieces.sorted_by(piece => -piece.seconds) {
    @add(Piece { ..piece, volunteer: least_busy(@totals) })
  }
}

// Adds up how far the totals are beyond a tenth from their average, in percent of it.
fn Draft.unfairness(self) -> F64 {
  whole = @totals.sum()
  beyond = @totals.sum(total => max(10 * (total * @totals.size - whole).abs() - whole, 0))
  10.0 * F64(beyond) / F64(whole)
}

pub fn Draft.is_fair(self) -> Bool { @unfairness() == 0.0 }

pub fn Draft.cost(self, strictness: F64) -> F64 {
  average = F64(@totals.sum()) / F64(@totals.size)
  spread = @totals.sum(total => (F64(total) / average - 1.0) * (F64(total) / average - 1.0))
  @pieces.sum(piece => piece.cost) + strictness * @unfairness() + evenness_weight * spread
}

// Lower is better. Fair totals come first, and then few packets. Among unfair drafts, a packet is
// worth about a percent.
pub fn Draft.rank(self) -> (Bool, Int, F64) {
  if @is_fair() { (false, @pieces.size, @cost(1.0)) } else { (true, 0, @cost(1.0)) }
}

// Volunteers are put in the order of their first blocks, as they are with no limit.
pub fn Draft.assignments(self) -> List<Assignment> {
  var places = Map<Size, Size>(), packets = List<Assignment>()
  for piece in @pieces.sorted_by(piece => piece.territory.min() else 0) {
    volunteer = places.get_or_insert(piece.volunteer, places.size)
    packets.push(Assignment { territory: piece.territory, volunteer })
  }

  packets
}
