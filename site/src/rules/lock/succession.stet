// A lock saves blocks by their street and numbers, so a block that's mended would be lost to it.
// This hands on a locked block's place to the new blocks that have its numbers.
import ../block { Block }
import ../correction { Corrections }

// A locked block that the junctions no longer have. `street` is what its own is now read as.
data Gone { packet: Size, block: Block, street: Text, is_given_up: Bool }

spec fn numbers_shared(one: Block, other: Block) -> Int {
  max(0, min(one.high, other.high) - max(one.low, other.low) + 1)
}

// The first has left the junctions, and has some of the second's numbers, on the street it's read
// as.
spec fn leads_to(gone: Block, block: Block, blocks: [Block], corrections: Corrections) -> Bool {
  not blocks.has(gone)
    and numbers_shared(gone, block) > 0
    and if corrections.has(gone.street) {
      corrections.get(gone.street) == block.street
    } else {
      gone.street == block.street
    }
}

spec fn is_locked(locked: [List<Block>], block: Block) -> Bool {
  any own in locked { own.has(block) }
}

// Numbers that were given up come after all others, and then a corrected street's after its own.
spec fn is_first_in_line(
  locked: [List<Block>],
  given_up: [Block],
  at: Int,
  from: Block,
  block: Block,
  blocks: [Block],
  corrections: Corrections,
) -> Bool {
  every other, own in locked {
    every rival in own {
      if other != at and leads_to(rival, block, blocks, corrections) {
        if given_up.has(from) != given_up.has(rival) {
          given_up.has(rival)
        } else if (from.street == block.street) != (rival.street == block.street) {
          from.street == block.street
        } else {
          numbers_shared(from, block) > numbers_shared(rival, block)
            or (numbers_shared(from, block) == numbers_shared(rival, block) and at < other)
        }
      }
    }
  }
}

spec fn is_unused_by_others(
  locked: [List<Block>],
  given_up: [Block],
  at: Int,
  block: Block,
) -> Bool {
  every other, own in locked {
    every it in own {
      other == at or given_up.has(it) or it.street != block.street or numbers_shared(it, block) == 0
    }
  }
}

// Returns the lock with each new block that shares numbers with one that's gone. `given_up` has the
// locked blocks that are only what was left of a mended one.
pub fn carried(
  locked: [List<Block>],
  given_up: [Block],
  blocks: [Block],
  corrections: Corrections,
) -> List<List<Block>> {
  // No packet loses a block, and it gains only new ones that have numbers which it had.
  claim result.size == locked.size
  claim every at, own in locked {
    every block in own { result[at].has(block) }
  }

  claim every at, own in locked {
    every block in result[at] {
      own.has(block)
        or (not is_locked(locked, block)
          and any from in own { leads_to(from, block, blocks, corrections) })
    }
  }

  // A new block goes to the packet that shares most numbers with it, or the first in a tie.
  claim every block in blocks {
    every at, own in locked {
      every from in own {
        if not is_locked(locked, block)
            and leads_to(from, block, blocks, corrections)
            and is_first_in_line(locked, given_up, at, from, block, blocks, corrections) {
          result[at].has(block)
        }
      }
    }
  }

  // So a block that's divided, or widened into numbers that no other packet has, is never lost.
  claim every block in blocks {
    every at, own in locked {
      every from in own {
        if not is_locked(locked, block)
            and not given_up.has(from)
            and from.street == block.street
            and leads_to(from, block, blocks, corrections)
            and is_unused_by_others(locked, given_up, at, block) {
          result[at].has(block)
        }
      }
    }
  }

  gone = gone_from(locked, given_up, blocks, corrections)
  held = Set.of(locked.flatten())
  var packets: List<List<Block>> = locked
  for next, block in blocks {
    invariant every done in blocks[..next] {
      every at, own in locked {
        every from in own {
          if not is_locked(locked, done)
              and leads_to(from, done, blocks, corrections)
              and is_first_in_line(locked, given_up, at, from, done, blocks, corrections) {
            packets[at].has(done)
          }
        }
      }
    }

    if held.has(block) { continue }
    first = first_in_line(gone, block) else continue
    prove every at, own in locked {
      every from in own {
        if leads_to(from, block, blocks, corrections)
            and is_first_in_line(locked, given_up, at, from, block, blocks, corrections) {
          first.packet == at
        }
      }
    }

    // The order decides where a walk begins, so the new block takes the old one's place in it.
    edit own = packets[first.packet]
    own.insert(own.find(first.block) else panic("it's locked there"), block)
  }

  packets
}

spec fn are_the_gone(
  gone: [Gone],
  locked: [List<Block>],
  given_up: [Block],
  blocks: [Block],
  corrections: Corrections,
) -> Bool {
  (every it in gone {
    it.packet < locked.size
      and locked[it.packet].has(it.block)
      and not blocks.has(it.block)
      and it.street == (corrections.get(it.block.street) else it.block.street)
      and it.is_given_up == given_up.has(it.block)
  })
    and every packet, own in locked {
      every block in own {
        blocks.has(block) or any it in gone { it.packet == packet and it.block == block }
      }
    }
}

spec fn is_least(gone: [Gone], block: Block, first: Gone) -> Bool {
  gone.has(first) and first.shared_with(block) > 0 and every it in gone {
    it.shared_with(block) == 0 or first.rank_for(block) <= it.rank_for(block)
  }
}

fn gone_from(
  locked: [List<Block>],
  given_up: [Block],
  blocks: [Block],
  corrections: Corrections,
) -> List<Gone> {
  claim are_the_gone(result, locked, given_up, blocks, corrections)

  current = Set.of(blocks)
  var gone = List<Gone>()
  for packet, own in locked {
    for block in own {
      if current.has(block) { continue }
      street = corrections.get(block.street) else block.street
      gone.push(Gone { packet, block, street, is_given_up: given_up.has(block) })
    }
  }

  gone
}

fn first_in_line(gone: [Gone], block: Block) -> Gone? {
  claim match result {
    some(first) => is_least(gone, block, first)
    none => every it in gone { it.shared_with(block) == 0 }
  }

  try gone.filter(it => it.shared_with(block) > 0).min_by(it => it.rank_for(block))
}

fn Gone.shared_with(self, block: Block) -> Int {
  (low, high) = (max(@block.low, block.low), min(@block.high, block.high))
  if low <= high and @street == block.street { high - low + 1 } else { 0 }
}

// The least comes first. Numbers that were given up, or are another street's, count as unused, so a
// block that's widened into them keeps its packet.
fn Gone.rank_for(self, block: Block) -> (Bool, Bool, Int, Size) {
  (@is_given_up, @block.street != block.street, -@shared_with(block), @packet)
}

// Cuts each block that's gone down to the numbers that it hasn't handed on, or it would claim them
// again later. Returns the lock to save, and what's now given up.
pub fn pruned(
  locked: [List<Block>],
  given_up: [Block],
  blocks: [Block],
  corrections: Corrections,
) -> (List<List<Block>>, List<Block>) {
  (current, held) = (Set.of(blocks), Set.of(locked.flatten()))
  var packets = List<List<Block>>(), spare = List<Block>()
  for own in locked {
    var kept = List<Block>()
    for block in own {
      if current.has(block) {
        kept.push(block)
        continue
      }

      // A corrected block can wait for its own street to return, if it has no more to hand on.
      chosen = corrections.get(block.street)
      takers =
        blocks.filter(it => it.street == block.street or (chosen == it.street and not held.has(it)))
      left = numbers_left(block, takers)
      kept.extend(left)
      if left != [block] or given_up.has(block) { spare.extend(left) }
    }

    packets.push(kept)
  }

  (packets, spare)
}

// Returns the stretches of the block whose numbers none of the takers has.
fn numbers_left(block: Block, takers: [Block]) -> List<Block> {
  var left: List<Block> = [block]
  for taker in takers {
    left = left
      .flat_map(
        it => [
          Block { ..it, high: min(it.high, taker.low - 1) },
          Block { ..it, low: max(it.low, taker.high + 1) },
        ].list()
      )
      .filter(it => it.low <= it.high)
  }

  left
}
