// Searches for packets that keep to a walk limit and can be dealt out fairly. It carves up the
// whole town, and then repeatedly carves a few neighbors afresh or deals a few packets again,
// keeping the result if it's better. These are only proposals.
import random { Rng }
import ./balance
import ./block { BlockId }
import ./carving { carve, outlying }
import ./deal { Assignment, least_busy }
import ./draft { Draft, Piece }
import ./growth { mark, none_taken }
import ./limit { WalkLimit, in_seconds, is_allowed }
import ./survey { Survey }
import ./territory { Territory }
import ./volunteers { Volunteers }

// The search handles about this many blocks in all, which keeps a large town from stalling the
// page.
const search_budget = 300_000

// Strictness is how many packets a percent of unfairness costs. It rises while the totals are
// unfair and falls while they're fair, so that the search tries both sides of the line.
const least_strictness = 0.02
const most_strictness = 5.0
const strictness_rate = 15.0

// Early on, the search may accept a step that costs this many more packets, and this many more
// percent of unfairness, so that it can leave a dead end.
const packet_tolerance = 0.4
const percent_tolerance = 2.5

// The same arguments always give the same answer. `rounds` limits the tries for each block.
pub fn propose(
  survey: Survey,
  volunteers: Volunteers,
  limit: WalkLimit,
  seed: Int,
  rounds: Int = 2_000,
) -> List<Assignment> {
  with_doors = survey.blocks_with_doors()
  if with_doors.size <= volunteers { return deal.one_each(with_doors.map(block => [block])) }

  work = survey.effort(with_doors)
  var search = Search {
    survey,
    longest: in_seconds(limit),
    full: min(in_seconds(limit), work * 11 / (10 * volunteers)),
    rng: random.new(seed),
    current: Draft { pieces: [], totals: List.filled(volunteers, 0) },
    owners: List.filled(survey.town.blocks.size, none),
    is_taken: none_taken(survey),
  }

  // If one packet each might do, the split with no limit is the place to start, or even to stop.
  if work <= volunteers * in_seconds(limit) {
    whole = balance.propose(survey, volunteers, seed, rounds: rounds / 2)
    var first = search.without([])
    for volunteer, territory in whole {
      if is_allowed(survey, territory, limit) { first.add(search.piece(territory, volunteer)) }
    }

    search.replace([], first)
  }

  left = with_doors.filter(block => not search.is_taken[block])
  search.replace([], search.carved(left, search.without([])))
  if search.current.pieces.size == volunteers and search.current.is_fair() {
    return search.current.assignments()
  }

  // A packet for each block is the one to beat, since it leaves nobody without.
  var singles = Draft { pieces: [], totals: List.filled(volunteers, 0) }
  singles.deal_out(with_doors.map(block => search.piece([block], 0)))
  search.improved(singles, min(search_budget, rounds * with_doors.size)).assignments()
}

type Search {
  survey: Survey,
  // The limit, and the seconds at which a piece counts as full.
  longest: Int,
  full: Int,
  rng: Rng,
  current: Draft,
  // Each block's position among the current pieces, if it's in one.
  owners: List<Size?>,
  is_taken: List<Bool>,
}

fn Search.improved(edit self, take best: Draft, budget: Int) -> Draft {
  var best_rank = best.rank(), spent = 0, strictness = least_strictness
  while spent < budget {
    (group, after) = if @rng.chance(0.2) { @redealt() } else { @recarved() }
    before = Draft { pieces: group.map(at => @current.pieces[at]), totals: copy @current.totals }
    work = 2 + before.pieces.sum(piece => piece.territory.size)
    spent += work

    trend = if before.is_fair() { -strictness_rate } else { strictness_rate }
    strictness = (strictness * (trend * F64(work) / F64(budget)).exp()).clamp(
      least_strictness, most_strictness,
    )
    tolerance = (packet_tolerance + percent_tolerance * strictness)
      * (1.0 - F64(spent) / F64(budget)) * @rng.float()
    if after.cost(strictness) > before.cost(strictness) + tolerance { continue }

    @replace(group, after)
    rank = @current.rank()
    if rank < best_rank and @current.pieces.size >= @current.totals.size {
      (best, best_rank) = (copy @current, rank)
    }
  }

  best
}

// Deals a few pieces again, evenly or by lot. Returns their positions, and what would replace them.
fn Search.redealt(edit self) -> (List<Size>, Draft) {
  group = @with_strangers([], @rng.between(2, 4))
  pieces = group.map(at => @current.pieces[at])
  var after = @without(group)
  if @rng.chance(0.5) {
    after.deal_out(pieces)
  } else {
    for piece in pieces {
      after.add(Piece { ..piece, volunteer: @rng.below(after.totals.size) })
    }
  }

  (group, after)
}

// Carves a few neighbors afresh, and sometimes deals them out along with a piece from elsewhere.
fn Search.recarved(edit self) -> (List<Size>, Draft) {
  var near = @with_strangers([], 1)
  for _ in 0..@rng.below(4) { near.push(@rng.choice(@pieces_beside(near)) else break) }

  before = near.map(at => @current.pieces[at].territory)
  mark(edit @is_taken, before, false)
  carved = @carved(before.flatten().filter(block => @survey.has_doors(block)), @without(near))
  mark(edit @is_taken, before, true)
  if @rng.chance(0.6) { return (near, carved) }

  group = @with_strangers(near, 1)
  var after = @without(group)
  after.deal_out(carved.pieces + group[near.size..].map(at => @current.pieces[at]))
  (group, after)
}

// Adds pieces for all of these blocks, each for whoever has the least to do. A piece aims at the
// limit, at what that volunteer still needs, or at any length.
fn Search.carved(edit self, take free: List<BlockId>, take after: Draft) -> Draft {
  share = (after.totals.sum() + @survey.effort(free)) / after.totals.size
  while not free.is_empty() {
    volunteer = least_busy(after.totals)
    need = max(share - after.totals[volunteer], 1)
    aim = match @rng.below(5) {
      0 | 1 => @longest
      2 | 3 => need / need.ceil_div(@longest) * @rng.between(95, 115) / 100
      else => @rng.between(0, min(@survey.effort(free), @longest))
    }

    start = outlying(@survey, free, @is_taken, edit @rng)
    territory = carve(@survey, start, min(aim, @longest), edit @is_taken, edit @rng)
    after.add(@piece(territory, volunteer))
    free.retain(block => not @is_taken[block])
  }

  mark(edit @is_taken, after.pieces.map(piece => piece.territory), false)
  after
}

fn Search.piece(self, take territory: Territory, volunteer: Size) -> Piece {
  Piece(@survey, territory, volunteer, @full)
}

// The other pieces that meet these. If there are none, it looks past the empty blocks.
fn Search.pieces_beside(self, group: [Size]) -> List<Size> {
  var found = List<Size>(), passed = group.flat_map(at => @current.pieces[at].territory)
  own = passed.size
  var next = 0
  while next < passed.size and (next < own or found.is_empty()) {
    for block in @survey.town.neighbors[passed[next]] {
      match @owners[block] {
        some(owner) => if not group.has(owner) { found.push(owner) }
        none => if not passed.has(block) { passed.push(block) }
      }
    }

    next += 1
  }

  found
}

// Adds up to this many pieces from anywhere in town.
fn Search.with_strangers(edit self, take group: List<Size>, count: Int) -> List<Size> {
  for _ in 0..count {
    at = @rng.below(@current.pieces.size)
    if not group.has(at) { group.push(at) }
  }

  group
}

// Starts a draft to replace these pieces.
fn Search.without(self, group: [Size]) -> Draft {
  var totals = copy @current.totals
  for at in group {
    totals[@current.pieces[at].volunteer] -= @current.pieces[at].seconds
  }

  Draft { pieces: [], totals }
}

fn Search.replace(edit self, group: [Size], after: Draft) {
  for at in reverse group.sorted() {
    @set_owner(at, none)
    _ = @current.pieces.swap_remove(at)
    if at < @current.pieces.size { @set_owner(at, at) }
  }

  for piece in after.pieces {
    at = @current.pieces.size
    @current.pieces.push(piece)
    @set_owner(at, at)
  }

  @current.totals = after.totals
}

fn Search.set_owner(edit self, at: Size, owner: Size?) {
  for block in @current.pieces[at].territory {
    @owners[block] = owner
    @is_taken[block] = owner is not none
  }
}
