// What the junction lines mean: which blocks meet, and which a barrier parts. The claims are
// written in these terms, and none of this runs.
import ./block { BlockId }
import ./street_list { Junction }

pub spec fn names(junction: Junction, block: BlockId) -> Bool {
  any side in junction.sides { side.has(block) }
}

// The line has just these two blocks, with or without a barrier between them.
pub spec fn is_pair(junction: Junction, a: BlockId, b: BlockId) -> Bool {
  names(junction, a) and names(junction, b) and every side in junction.sides {
    every block in side { block == a or block == b }
  }
}

pub spec fn are_paired(junctions: [Junction], a: BlockId, b: BlockId) -> Bool {
  any junction in junctions { is_pair(junction, a, b) }
}

// A corner is written on one line, or a pair at a time.
pub spec fn share_a_corner(junctions: [Junction], a: BlockId, b: BlockId, c: BlockId) -> Bool {
  opaque

  (any junction in junctions {
    names(junction, a) and names(junction, b) and names(junction, c)
  })
    or (are_paired(junctions, a, b) and are_paired(junctions, b, c) and are_paired(junctions, a, c))
}

// The line has these blocks on opposite sides of a barrier.
pub spec fn parts(junction: Junction, a: BlockId, b: BlockId) -> Bool {
  any i, near in junction.sides {
    any j, far in junction.sides { i != j and near.has(a) and far.has(b) }
  }
}

pub spec fn are_barred(junctions: [Junction], a: BlockId, b: BlockId) -> Bool {
  any junction in junctions { parts(junction, a, b) }
}

// A barrier parts `a` from a third block at their corner, and not `b`, so `b` could be a way
// across.
pub spec fn leads_round(junctions: [Junction], a: BlockId, b: BlockId) -> Bool {
  any far: BlockId {
    are_barred(junctions, a, far)
      and not are_barred(junctions, b, far)
      and share_a_corner(junctions, a, b, far)
  }
}

// A side that contradicts a barrier is closed. All of it is, or someone could get across by way of
// a third block at the same corner.
pub spec fn is_open(junctions: [Junction], side: [BlockId]) -> Bool {
  opaque

  every a in side {
    every b in side {
      not are_barred(junctions, a, b) and not leads_round(junctions, a, b)
    }
  }
}

// One can step between these blocks at a supplied junction, without crossing a barrier.
pub spec fn meet(junctions: [Junction], a: BlockId, b: BlockId) -> Bool {
  opaque

  any junction in junctions {
    any side in junction.sides { side.has(a) and side.has(b) and is_open(junctions, side) }
  }
}

proof fn meeting_goes_both_ways(junctions: [Junction], a: BlockId, b: BlockId) {
  about meet(junctions, a, b)
  claim meet(junctions, a, b) == meet(junctions, b, a)
}
