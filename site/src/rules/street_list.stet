// Reads the list of junctions. Each line names the blocks that meet at one, and a bar marks a
// barrier that runs through it:
//
//     100 Oak St, 200 Oak St, 100 Elm Ave
//     Railway: 200 Oak St | 300 Oak St, 100 Pine Ave
import unicode
import ./block { Block, BlockId }
import ./line { Line, lines_of }
import ./meeting { is_pair, names }

// A junction with no barrier has just one side.
pub data Junction { line: Line, name: Text, sides: List<List<BlockId>> }

pub data StreetList {
  blocks: List<Block> = [],
  junctions: List<Junction> = [],
  unread: List<Line> = [],
  // Lines that aren't used since they'd put a house on two blocks, with the block that came first.
  overlapping: List<(Line, Block)> = [],
}

pub fn Junction.has_barrier(self) -> Bool { @sides.size > 1 }

pub fn Junction.has(self, block: BlockId) -> Bool { @sides.any(side => side.has(block)) }

// Returns the blocks on all sides, once each and in order.
pub fn Junction.blocks(self) -> List<BlockId> {
  claim every block: BlockId { result.has(block) == names(self, block) }
  claim if result.size == 2 { is_pair(self, result[0], result[1]) }

  var blocks = List<BlockId>()
  for side in @sides { blocks.extend(side) }
  blocks.sort()
  blocks.dedup()
  prove every block in blocks { names(self, block) }
  prove every side in @sides {
    every block in side { blocks.has(block) }
  }

  blocks
}

pub fn StreetList.read(text: Str) -> StreetList {
  var list = StreetList {}, ids = Map<Block, BlockId>()
  for line in lines_of(text) {
    if line.text.trim().starts_with("#") { continue }
    (name, sides) = read_junction(line.text) else {
      list.unread.push(line)
      continue
    }

    if overlapped(sides.flatten(), ids) is some(earlier) {
      list.overlapping.push((line, earlier))
      continue
    }

    numbered = sides.map(side => side.map(block => id_of(block, edit ids)))
    list.junctions.push(Junction { line, name, sides: numbered })
  }

  list.blocks = ids.keys()
  list
}

fn overlapped(named: [Block], ids: Map<Block, BlockId>) -> Block? {
  for known, _ in ids {
    if named.any(block => block.clashes_with(known)) { return known }
  }

  named.first_where(first => named.any(block => block.clashes_with(first)))
}

fn id_of(block: Block, edit ids: Map<Block, BlockId>) -> BlockId {
  next = ids.size
  ids.get_or_insert(block, next)
}

// Blocks or a bar before a colon are refused, since as a name they'd be lost.
fn read_junction(text: Str) -> (Str, List<List<Block>>)? {
  (name, some(rest)) = text.cut(':') else return ("", try read_sides(text))
  if name.has('|') or read_sides(name) is not none { return none }
  (name.trim(), try read_sides(rest))
}

fn read_sides(text: Str) -> List<List<Block>>? {
  var sides = List<List<Block>>()
  for side in text.split('|') { sides.push(try read_blocks(side)) }

  // A remark would be taken for part of a street's name, and the barrier would bar nothing.
  if sides.size > 1 and sides.flatten().any(block => has_remark(block.street)) { return none }
  sides
}

// Spots a bracket, a long dash, or a mark that stands alone, as in "Oak St - railway".
fn has_remark(street: Str) -> Bool {
  street.char_list().any(char => char is '(' | ')' | '[' | ']' | '—')
    or street.words().list().any(word => word.char_list().all(unicode.is_punctuation_or_symbol))
}

fn read_blocks(text: Str) -> List<Block>? {
  var blocks = List<Block>()
  for name in text.replace("&", ",").replace(";", ",").replace("\t", ",").split(',') {
    if name.is_blank() { continue }
    block = try Block.read(name)
    if not blocks.has(block) { blocks.push(block) }
  }

  if blocks.is_empty() { none } else { blocks }
}

test "junctions name their blocks by number, on each side of any barrier" {
  list = StreetList.read(
    "# North\n100 Oak St & 200 Oak St\nCanal: 200 oak street | 300 Oak St, 1 Elm Ave"
  )
  expect list.blocks.map(block => block.low) == [100, 200, 300, 0]
  expect list.junctions.map(junction => junction.name) == ["", "Canal"]
  expect list.junctions[0].sides == [[0, 1]] and list.junctions[1].sides == [[1], [2, 3]]
}

test "none of a line is used unless all of it can be read" {
  list = StreetList.read(each("100 Oak St, Elm Ave", "100 Oak St |", "100 Oak St 200 Oak St"))
  expect list.blocks.is_empty() and list.junctions.is_empty() and list.unread.size == 1
}

test "no house number is on two blocks" {
  list = StreetList.read("100 Oak St, 100 Elm Ave\n199-210 Oak St\n1-9 Ash Rd, 5-20 Ash Rd")
  expect list.blocks.size == 2
  expect list.overlapping.map(((_, block)) => block.label()) == ["100–199 Oak St", "1–9 Ash Rd"]
}

type Joint = comma | ampersand | semicolon | bar | colon

test "a line that's used has every block and barrier that was written" (joints: List<Joint>) {
  var line = each("", "Canal: ", "Route 9: ") + "0 Oak St"
  for at, joint in joints {
    line.add([", ", " & ", "; ", " | ", ": "][Int(joint)] + "{100 * (at + 1)} Oak St")
  }

  list = StreetList.read(line)
  if joints.has(:colon) and list.unread.size == 1 { return }
  expect list.blocks.size == joints.size + 1
  expect list.junctions[0].sides.size == joints.count(joint => joint == :bar) + 1
}

test "a barrier line that's used bars just what was meant, wherever a remark is put" {
  remark = each(" (railway)", "(railway)", " [the canal]", " - railway", "—railway", " # fence")
  line = each(
    "0 Oak St | 100 Oak St{remark}",
    "0 Oak St{remark} | 100 Oak St",
    "0 Oak St | 100 Oak St{remark}: 0 Elm Ave",
    "0 Oak St | Railway: 100 Oak St",
    "Railway{remark}: 0 Oak St | 100 Oak St",
  )
  list = StreetList.read("0 Oak St, 100 Oak St\n{line}")
  if list.unread.size == 1 and not line.starts_with("Railway") { return }
  expect list.junctions[1].sides == [[0], [1]]
}
