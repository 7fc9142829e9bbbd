// A street that's respelled in the junctions cuts its packets in pieces, and others take those in
// meanwhile. This gives a packet back the blocks of its lock, as soon as it can reach them again.
import ./block { Block, BlockId }
import ./growth { Territory }
import ./locked { by_id, by_name, largest_part }
import ./survey { Survey }
import ./territory { connected_part }
import ./town { Town }

// Whether a street of the lock may have been respelled.
pub fn lacks_a_street(town: Town, lock: [List<Block>]) -> Bool {
  streets = Set.of(town.blocks.map(block => copy block.street))
  lock.flatten().any(block => not streets.has(block.street))
}

// Returns what the territories have to be, now that a correction has carried blocks into the lock.
pub fn after_carrying(survey: Survey, lock: [List<Block>], stood: [Territory]) -> List<Territory> {
  require lock.size == stood.size

  town = survey.town
  cores = List.filled_by(lock.size, at => {
    own = by_id(town, lock[at])
    piece_in_hand(town, own, stood[at]) else largest_part(survey, own)
  })

  given_back(cores, stood).map(territory => connected_part(town, territory))
}

// Returns the lock to go by. That's the interim, but for what each packet can reach of its own.
pub fn with_interim(town: Town, lock: [List<Block>], interim: [List<Block>]) -> List<List<Block>> {
  require lock.size == interim.size

  standing = interim.map(blocks => by_id(town, blocks))
  cores = List.filled_by(
    lock.size,
    at => piece_in_hand(town, by_id(town, lock[at]), standing[at]) else [],
  )
  present = by_name(town, given_back(cores, standing))
  List.filled_by(lock.size, at => present[at] + lock[at].filter(block => not town.blocks.has(block)))
}

// The piece of a packet's own blocks that has the first of them in its territory. It keeps their
// order, so that the walk is as it was printed.
fn piece_in_hand(town: Town, own: Territory, territory: Territory) -> Territory? {
  first = try territory.first_where(block => own.has(block))
  piece = connected_part(town, [first].list() + own)
  own.filter(block => piece.has(block))
}

// Each territory gets its core, and loses the cores of the others.
fn given_back(cores: [Territory], territories: [Territory]) -> List<Territory> {
  require cores.size == territories.size

  taken = Set.of(cores.flatten())
  List.filled_by(cores.size, at => cores[at] + territories[at].filter(block => not taken.has(block)))
}
