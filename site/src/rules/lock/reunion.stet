// A street that's respelled in the junctions cuts its packets in pieces, and others take those in
// meanwhile. This gives a packet back the blocks of its lock, as soon as it can reach them again.
import ../block { Block }
import ../survey { Survey }
import ../territory { Territory, all_or_none, connected_part, is_connected }
import ../town { Town }
import ./fitting { by_id, by_name, largest_part }

// Returns what the territories have to be, now that a correction has carried blocks into the lock.
pub fn reunited(survey: Survey, lock: [Territory], stood: [Territory]) -> List<Territory> {
  require lock.size == stood.size

  // However things stood, a packet whose lock is in one piece again gets all of it.
  claim result.size == lock.size
  claim every at, own in lock {
    if is_connected(survey.town, own) {
      every block in own { result[at].has(block) }
    }
  }

  // Each territory is connected, and is handed no block but those that it was locked with.
  claim every at, territory in result {
    is_connected(survey.town, territory)
      and every block in territory { lock[at].has(block) or stood[at].has(block) }
  }

  // No other packet goes on holding a block of a lock that's in one piece.
  claim every own in lock {
    if is_connected(survey.town, own) {
      every other, territory in result {
        every block in territory { lock[other].has(block) or not own.has(block) }
      }
    }
  }

  // A packet goes on from where it stood, so that one that's cut doesn't swap to its other piece.
  town = survey.town
  cores = List.filled_by(
    lock.size,
    at => piece_in_hand(town, lock[at], stood[at]) else largest_part(survey, lock[at]),
  )
  prove every at, own in lock {
    (every block in cores[at] { own.has(block) })
      and if is_connected(town, own) {
        every block in own { cores[at].has(block) }
      }
  }

  parts = given_back(cores, stood).map(territory => connected_part(town, territory))
  prove every at, own in lock {
    if is_connected(town, own) {
      every block in own { parts[at].has(block) }
    }
  } by {
    if is_connected(town, own) { all_or_none(town, parts[at], own, own.size) }
  }

  parts
}

// Returns the lock to go by: the interim, with each packet given back what it can reach of its own.
pub fn with_interim(town: Town, lock: [List<Block>], interim: [List<Block>]) -> List<List<Block>> {
  require lock.size == interim.size

  (own, standing) = (by_id(town, lock), by_id(town, interim))
  cores = List.filled_by(lock.size, at => piece_in_hand(town, own[at], standing[at]) else [])
  present = by_name(town, given_back(cores, standing))
  List.filled_by(
    lock.size,
    at => present[at] + lock[at].filter(block => not town.blocks.has(block)),
  )
}

// The piece of a packet's own blocks that has the first of them in its territory. It keeps their
// order, so that the walk is as it was printed.
fn piece_in_hand(town: Town, own: Territory, territory: Territory) -> Territory? {
  claim if result is some(piece) {
    (every block in piece { own.has(block) }) and if is_connected(town, own) { piece == own }
  }

  first = try territory.first_where(block => own.has(block))
  piece = connected_part(town, [first].list() + own)
  proof all_or_none(town, piece, own, own.size)
  own.filter(block => piece.has(block))
}

// Each territory gets its core, and loses the cores of the others.
fn given_back(cores: [Territory], territories: [Territory]) -> List<Territory> {
  require cores.size == territories.size
  claim result.size == cores.size
  claim every at, core in cores {
    (core.is_empty() or result[at].first() == core.first())
      and (every block in core { result[at].has(block) })
      and every block in result[at] {
        core.has(block)
          or (territories[at].has(block) and every other in cores { not other.has(block) })
      }
  }

  taken = Set.of(cores.flatten())
  List.filled_by(
    cores.size,
    at => cores[at] + territories[at].filter(block => not taken.has(block)),
  )
}
