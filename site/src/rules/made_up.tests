// Makes up a town from a seed, for the tests that have to hold in any town.
import graph
import random { Rng }
import ./block { Block, BlockId }
import ./helpers { grid, survey_of }
import ./street_list { StreetList }
import ./survey { Survey }
import ./territory { Territory }

pub type Crew = Int where 1 <= it <= 4

// A made-up block takes from 3 to 14 minutes, so these limits are the ones that matter.
pub type Minutes = Int where 5 <= it <= 60

pub fn survey(seed: Int) -> Survey {
  junctions = streets(seed)
  survey_of(junctions, addresses(junctions, seed))
}

// The same town after late changes: other addresses, and some junctions dropped, barred or added.
pub fn changed_survey(seed: Int) -> Survey {
  var rng = random.stream(seed, 2), lines = List<Text>()
  for line in streets(seed).lines() {
    match rng.below(12) {
      0 => continue
      1 => lines.push(line.replace(", ", " | "))
      2 => lines.push("{line}, 0 New{lines.size}")
      else => lines.push(line)
    }
  }

  rng.shuffle(edit lines)
  junctions = lines.join("\n")
  survey_of(junctions, addresses(junctions, seed + 1))
}

// Half of the towns are grids, and the rest are tangles.
pub fn streets(seed: Int) -> Text {
  var rng = random.new(seed)
  var lines = if rng.chance(0.5) { worn_grid(edit rng) } else { tangle(edit rng) }
  rng.shuffle(edit lines)
  lines.join("\n")
}

// Some towns have doors on most blocks and some on few, so that walks have to pass empty ones.
pub fn addresses(junctions: Str, seed: Int) -> Text {
  var rng = random.stream(seed, 1), text = "9 Ferry Rd\n"
  share = 0.15 + 0.8 * rng.float()
  for block in StreetList.read(junctions).blocks {
    if not rng.chance(share) { continue }
    for house in rng.sample([0, 1, 2, 3, 98, 99], rng.between(1, 3)) {
      text.add("{block.low + house} {block.street}")
      text.add(if rng.chance(0.2) { " Apts 1-3\n" } else { "\n" })
    }
  }

  text
}

// A grid whose corners are written in every way that the list allows, or left out.
fn worn_grid(edit rng: Rng) -> List<Text> {
  var lines = List<Text>()
  for corner in grid(rng.between(2, 4), rng.between(3, 4)).lines() {
    var blocks = corner.strip_suffix(", ")?.split_text(", ").list().map(it => Text(it)) else []
    rng.shuffle(edit blocks)
    match rng.below(10) {
      0 => continue
      1 => lines.append(in_pairs(blocks, edit rng))
      2 => lines.push(with_barrier(blocks, edit rng))
      3 => lines.extend([blocks.join(", "), "{blocks[0]}{joint(edit rng)}{blocks[1]}"])
      4 => lines.extend([blocks.join(", "), "{blocks[0]}, 0 Mews{lines.size}"])
      else => lines.push(blocks.join(", "))
    }
  }

  lines
}

// Junctions of a few blocks that are picked at random, which no real map may fit.
fn tangle(edit rng: Rng) -> List<Text> {
  names =
    List.filled_by(rng.between(4, 12), at => "{at % 4 * 100} {["Oak", "Elm", "Ash"][at / 4]} St")
  var lines = List<Text>()
  for _ in 0..rng.between(2, names.size + 3) {
    blocks = rng.sample(names, if rng.chance(0.7) { 2 } else { 3 })
    lines.push(if rng.chance(0.15) { with_barrier(blocks, edit rng) } else { blocks.join(", ") })
  }

  lines
}

fn in_pairs(blocks: [Text], edit rng: Rng) -> List<Text> {
  var lines = List<Text>()
  for at, block in blocks {
    for earlier in blocks[..at] { lines.push("{earlier}{joint(edit rng)}{block}") }
  }

  lines
}

fn joint(edit rng: Rng) -> Text {
  if rng.chance(0.2) { " | " } else { ", " }
}

fn with_barrier(blocks: [Text], edit rng: Rng) -> Text {
  cut = rng.between(1, blocks.size - 1)
  "{blocks[..cut].join(", ")} | {blocks[cut..].join(", ")}"
}

// Returns the blocks that can be reached from these, by a search that shares nothing with the
// page's.
pub fn reached(survey: Survey, starts: [BlockId]) -> Set<BlockId> {
  graph.reachable(starts, block => copy survey.town.neighbors[block])
}

// Expects that a plan would keep these territories whole, and leave out no door that they can
// reach.
pub fn expect_lawful(survey: Survey, territories: [Territory]) {
  blocks = territories.flatten()
  expect Set.of(blocks).size == blocks.size
  expect reached(survey, blocks).all(block => blocks.has(block) or not survey.has_doors(block))
  for territory in territories {
    for at, block in territory {
      expect at == 0 or territory[..at].any(earlier => survey.town.neighbors[block].has(earlier))
    }
  }
}

// A small town whose blocks can be mended as an organizer might, in ways that part no neighbors.
pub data MendableTown { junctions: List<List<Block>>, addresses: Text }

// Each block begins with the numbers from 20 to 60 of its hundred, so that it has room to widen.
pub fn mendable_town(edit rng: Rng) -> MendableTown {
  list = StreetList.read(grid(2, rng.between(2, 4)))
  blocks = list.blocks.map(it => Block { ..it, low: it.low + 20, high: it.low + 60 })
  var addresses = ""
  for at, block in blocks {
    for _ in 0..rng.between(Int(at == 0), 3) {
      addresses.add("{rng.between(block.low, block.high)} {block.street}\n")
    }
  }

  junctions = list.junctions.map(junction => junction.blocks().map(id => blocks[id]))
  MendableTown { junctions, addresses }
}

pub fn MendableTown.streets(self) -> Text {
  @junctions.map(blocks => blocks.map(block => block.label()).join(", ")).join("\n")
}

pub fn MendableTown.any_block(self, edit rng: Rng) -> Block {
  blocks = @junctions.flatten()
  blocks[rng.below(blocks.size)]
}

// The halves meet, and each of the block's corners goes to one of them.
pub fn MendableTown.divide(edit self, edit rng: Rng) {
  block = @any_block(edit rng)
  if block.low == block.high { return }
  cut = rng.between(block.low, block.high - 1)
  halves: List<Block> = [Block { ..block, high: cut }, Block { ..block, low: cut + 1 }]
  @swap(block, halves, edit rng)
  @junctions.insert(rng.below(@junctions.size), halves)
}

// Takes in some of the numbers on each side that no block has.
pub fn MendableTown.widen(edit self, edit rng: Rng) {
  block = @any_block(edit rng)
  others = @junctions.flatten().filter(other => other.street == block.street)
  floor = others.map(other => other.high + 1).filter(it => it <= block.low).max() else 0
  ceiling = others.map(other => other.low - 1).filter(it => it >= block.high).min() else 999
  wider = Block {
    ..block,
    low: rng.between(floor, block.low),
    high: rng.between(block.high, ceiling),
  }

  @swap(block, [wider], edit rng)
}

// Gives up numbers at the ends, though not so many that a house has no block.
pub fn MendableTown.narrow(edit self, edit rng: Rng) {
  block = @any_block(edit rng)
  houses = @addresses.lines()
    .filter(line => line.cut(' ').1 == block.street.trim_prefix("New "))
    .filter_map(line => line.cut(' ').0.to_int())
    .filter(house => block.low <= house <= block.high)
  narrower = Block { ..block, low: houses.min() else return, high: houses.max() else return }
  @swap(block, [narrower], edit rng)
}

// Changes a street's name in the junctions alone, and returns the old name and the new.
pub fn MendableTown.respell(edit self, edit rng: Rng) -> (Text, Text)? {
  street = @any_block(edit rng).street
  if street.starts_with("New ") { return none }
  for edit blocks in @junctions {
    for edit block in blocks {
      if block.street == street { block.street = "New {street}" }
    }
  }

  (street, "New {street}")
}

fn MendableTown.swap(edit self, gone: Block, choices: [Block], edit rng: Rng) {
  for edit blocks in @junctions {
    for edit block in blocks {
      if block == gone { block = choices[rng.below(choices.size)] }
    }
  }
}
