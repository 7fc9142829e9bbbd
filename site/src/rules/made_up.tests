// Makes up a town from a seed, for the tests that have to hold in any town.
import graph
import random { Rng }
import ./block { BlockId }
import ./growth { Territory }
import ./helpers { grid, survey_of }
import ./street_list { StreetList }
import ./survey { Survey }

pub type Crew = Int where 1 <= it <= 4

// A made-up block takes from 3 to 14 minutes, so these limits are the ones that matter.
pub type Minutes = Int where 5 <= it <= 60

pub fn survey(seed: Int) -> Survey {
  junctions = streets(seed)
  survey_of(junctions, addresses(junctions, seed))
}

// The same town after late changes: other addresses, and some junctions dropped, barred or added.
pub fn changed_survey(seed: Int) -> Survey {
  var rng = random.stream(seed, 2), lines = List<Text>()
  for line in streets(seed).lines() {
    match rng.below(12) {
      0 => continue
      1 => lines.push(line.replace(", ", " | "))
      2 => lines.push("{line}, 0 New{lines.size}")
      else => lines.push(line)
    }
  }

  rng.shuffle(edit lines)
  junctions = lines.join("\n")
  survey_of(junctions, addresses(junctions, seed + 1))
}

// Half of the towns are grids, and the rest are tangles.
pub fn streets(seed: Int) -> Text {
  var rng = random.new(seed)
  var lines = if rng.chance(0.5) { worn_grid(edit rng) } else { tangle(edit rng) }
  rng.shuffle(edit lines)
  lines.join("\n")
}

// Some towns have doors on most blocks and some on few, so that walks have to pass empty ones.
pub fn addresses(junctions: Str, seed: Int) -> Text {
  var rng = random.stream(seed, 1), text = "9 Ferry Rd\n"
  share = 0.15 + 0.8 * rng.float()
  for block in StreetList.read(junctions).blocks {
    if not rng.chance(share) { continue }
    for house in rng.sample([0, 1, 2, 3, 98, 99], rng.between(1, 3)) {
      text.add("{block.low + house} {block.street}")
      text.add(if rng.chance(0.2) { " Apts 1-3\n" } else { "\n" })
    }
  }

  text
}

// A grid whose corners are written in every way that the list allows, or left out.
fn worn_grid(edit rng: Rng) -> List<Text> {
  var lines = List<Text>()
  for corner in grid(rng.between(2, 4), rng.between(3, 4)).lines() {
    var blocks = corner.strip_suffix(", ")?.split_text(", ").list().map(it => Text(it)) else []
    rng.shuffle(edit blocks)
    match rng.below(10) {
      0 => continue
      1 => lines.append(in_pairs(blocks, edit rng))
      2 => lines.push(with_barrier(blocks, edit rng))
      3 => lines.extend([blocks.join(", "), "{blocks[0]}{joint(edit rng)}{blocks[1]}"])
      4 => lines.extend([blocks.join(", "), "{blocks[0]}, 0 Mews{lines.size}"])
      else => lines.push(blocks.join(", "))
    }
  }

  lines
}

// Junctions of a few blocks that are picked at random, which no real map may fit.
fn tangle(edit rng: Rng) -> List<Text> {
  names =
    List.filled_by(rng.between(4, 12), at => "{at % 4 * 100} {["Oak", "Elm", "Ash"][at / 4]} St")
  var lines = List<Text>()
  for _ in 0..rng.between(2, names.size + 3) {
    blocks = rng.sample(names, if rng.chance(0.7) { 2 } else { 3 })
    lines.push(if rng.chance(0.15) { with_barrier(blocks, edit rng) } else { blocks.join(", ") })
  }

  lines
}

fn in_pairs(blocks: [Text], edit rng: Rng) -> List<Text> {
  var lines = List<Text>()
  for at, block in blocks {
    for earlier in blocks[..at] { lines.push("{earlier}{joint(edit rng)}{block}") }
  }

  lines
}

fn joint(edit rng: Rng) -> Text {
  if rng.chance(0.2) { " | " } else { ", " }
}

fn with_barrier(blocks: [Text], edit rng: Rng) -> Text {
  cut = rng.between(1, blocks.size - 1)
  "{blocks[..cut].join(", ")} | {blocks[cut..].join(", ")}"
}

// Returns the blocks that can be reached from these, by a search that shares nothing with the
// page's.
pub fn reached(survey: Survey, starts: [BlockId]) -> Set<BlockId> {
  graph.reachable(starts, block => copy survey.town.neighbors[block])
}

// Expects that a plan would keep these territories whole, and leave out no door that they can
// reach.
pub fn expect_lawful(survey: Survey, territories: [Territory]) {
  blocks = territories.flatten()
  expect Set.of(blocks).size == blocks.size
  expect reached(survey, blocks).all(block => blocks.has(block) or not survey.has_doors(block))
  for territory in territories {
    for at, block in territory {
      expect at == 0 or territory[..at].any(earlier => survey.town.neighbors[block].has(earlier))
    }
  }
}
