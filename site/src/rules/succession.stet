// A lock saves blocks by their street and numbers, so a block that's mended would be lost to it.
// This hands on a locked block's place to the new blocks that have its numbers.
import ./block { Block }
import ./correction { Corrections }

// A locked block that the junctions no longer have. `street` is what its own is now read as.
data Gone { packet: Size, block: Block, street: Text, is_given_up: Bool }

// Returns the lock with each new block that shares numbers with one that's gone. `given_up` has the
// locked blocks that are only what was left of a mended one.
pub fn carried(
  locked: [List<Block>],
  given_up: [Block],
  blocks: [Block],
  corrections: Corrections,
) -> List<List<Block>> {
  (current, held) = (Set.of(blocks), Set.of(locked.flatten()))
  var gone = List<Gone>()
  for packet, own in locked {
    for block in own {
      if current.has(block) { continue }
      street = corrections.get(block.street) else block.street
      gone.push(Gone { packet, block, street, is_given_up: given_up.has(block) })
    }
  }

  var packets: List<List<Block>> = locked
  for block in blocks {
    if held.has(block) { continue }
    from =
      gone.filter(it => it.shared_with(block) > 0).min_by(it => it.rank_for(block)) else continue

    // The order decides where a walk begins, so the new block takes the old one's place in it.
    edit own = packets[from.packet]
    own.insert(own.find(from.block) else panic("it's locked there"), block)
  }

  packets
}

fn Gone.shared_with(self, block: Block) -> Int {
  shared = min(@block.high, block.high) - max(@block.low, block.low) + 1
  if shared > 0 and @street == block.street { shared } else { 0 }
}

// The least comes first. Numbers that were given up, or are another street's, count as unused, so a
// block that's widened into them keeps its packet.
fn Gone.rank_for(self, block: Block) -> (Bool, Bool, Int, Size) {
  (@is_given_up, @block.street != block.street, -@shared_with(block), @packet)
}

// Cuts each block that's gone down to the numbers that it hasn't handed on, or it would claim them
// again later. Returns the lock to save, and what's now given up.
pub fn pruned(
  locked: [List<Block>],
  given_up: [Block],
  blocks: [Block],
  corrections: Corrections,
) -> (List<List<Block>>, List<Block>) {
  (current, held) = (Set.of(blocks), Set.of(locked.flatten()))
  var packets = List<List<Block>>(), spare = List<Block>()
  for own in locked {
    var kept = List<Block>()
    for block in own {
      if current.has(block) {
        kept.push(block)
        continue
      }

      // A corrected block can wait for its own street to return, if it has no more to hand on.
      chosen = corrections.get(block.street)
      takers =
        blocks.filter(it => it.street == block.street or (chosen == it.street and not held.has(it)))
      left = numbers_left(block, takers)
      kept.extend(left)
      if left != [block] or given_up.has(block) { spare.extend(left) }
    }

    packets.push(kept)
  }

  (packets, spare)
}

// Returns the stretches of the block whose numbers none of the takers has.
fn numbers_left(block: Block, takers: [Block]) -> List<Block> {
  var left: List<Block> = [block]
  for taker in takers {
    left = left
      .flat_map(
        it => [
          Block { ..it, high: min(it.high, taker.low - 1) },
          Block { ..it, low: max(it.low, taker.high + 1) },
        ].list()
      )
      .filter(it => it.low <= it.high)
  }

  left
}
