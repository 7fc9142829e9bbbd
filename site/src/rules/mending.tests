// A small town whose blocks can be mended as an organizer might, in ways that part no neighbors.
import random { Rng }
import ./block { Block }
import ./helpers { grid }
import ./street_list { StreetList }

pub data Draft { junctions: List<List<Block>>, addresses: Text }

// Each block begins with the numbers from 20 to 60 of its hundred, so that it has room to widen.
pub fn draft(edit rng: Rng) -> Draft {
  list = StreetList.read(grid(2, rng.between(2, 4)))
  blocks = list.blocks.map(it => Block { ..it, low: it.low + 20, high: it.low + 60 })
  var addresses = ""
  for at, block in blocks {
    for _ in 0..rng.between(Int(at == 0), 3) {
      addresses.add("{rng.between(block.low, block.high)} {block.street}\n")
    }
  }

  junctions = list.junctions.map(junction => junction.blocks().map(id => blocks[id]))
  Draft { junctions, addresses }
}

pub fn Draft.streets(self) -> Text {
  @junctions.map(blocks => blocks.map(block => block.label()).join(", ")).join("\n")
}

pub fn Draft.any_block(self, edit rng: Rng) -> Block {
  blocks = @junctions.flatten()
  blocks[rng.below(blocks.size)]
}

// The halves meet, and each of the block's corners goes to one of them.
pub fn Draft.divide(edit self, edit rng: Rng) {
  block = @any_block(edit rng)
  if block.low == block.high { return }
  cut = rng.between(block.low, block.high - 1)
  halves: List<Block> = [Block { ..block, high: cut }, Block { ..block, low: cut + 1 }]
  @swap(block, halves, edit rng)
  @junctions.insert(rng.below(@junctions.size), halves)
}

// Takes in some of the numbers on each side that no block has.
pub fn Draft.widen(edit self, edit rng: Rng) {
  block = @any_block(edit rng)
  others = @junctions.flatten().filter(other => other.street == block.street)
  floor = others.map(other => other.high + 1).filter(it => it <= block.low).max() else 0
  ceiling = others.map(other => other.low - 1).filter(it => it >= block.high).min() else 999
  wider = Block {
    ..block,
    low: rng.between(floor, block.low),
    high: rng.between(block.high, ceiling),
  }

  @swap(block, [wider], edit rng)
}

// Gives up numbers at the ends, though not so many that a house has no block.
pub fn Draft.narrow(edit self, edit rng: Rng) {
  block = @any_block(edit rng)
  houses = @addresses.lines()
    .filter(line => line.cut(' ').1 == block.street.trim_prefix("New "))
    .filter_map(line => line.cut(' ').0.to_int())
    .filter(house => block.low <= house <= block.high)
  narrower = Block { ..block, low: houses.min() else return, high: houses.max() else return }
  @swap(block, [narrower], edit rng)
}

// Changes a street's name in the junctions alone, and returns the old name and the new.
pub fn Draft.respell(edit self, edit rng: Rng) -> (Text, Text)? {
  street = @any_block(edit rng).street
  if street.starts_with("New ") { return none }
  for edit blocks in @junctions {
    for edit block in blocks {
      if block.street == street { block.street = "New {street}" }
    }
  }

  (street, "New {street}")
}

fn Draft.swap(edit self, gone: Block, choices: [Block], edit rng: Rng) {
  for edit blocks in @junctions {
    for edit block in blocks {
      if block == gone { block = choices[rng.below(choices.size)] }
    }
  }
}
