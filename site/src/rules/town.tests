import graph
import ./made_up

fn town(text: Str) -> Town { Town(StreetList.read(text)) }

test "all the blocks at a junction are neighbors" {
  expect town("100 Oak St, 200 Oak St, 100 Elm Ave\n200 Oak St, 300 Oak St").neighbors
    == [[1, 2], [0, 2, 3], [0, 1], [1]]
}

test "a barrier parts a junction's sides" {
  expect town("100 Oak St, 100 Elm Ave | 200 Oak St").neighbors == [[1], [0], []]
}

test "a barrier wins over a line that ignores it, even by way of a third block" {
  expect town("100 Oak St, 200 Oak St, 100 Elm Ave\n100 Oak St | 200 Oak St").neighbors
    == [[], [], []]
}

test "a block that's on both sides of a barrier is no way across it" {
  expect town("100 Oak St, 100 Elm Ave | 100 Elm Ave, 200 Oak St").neighbors == [[], [], []]
}

test "a building is on the block that has its street and number" {
  blocks = town("100 Oak St, 200 Oak St, 200 Elm Ave")
  found =
    [99, 100, 199, 200, 300].map(number => blocks.block_of(Building { street: "Oak St", number }))
  expect found == [none, 0, 0, 1, none]
}

test "the line that a barrier overrules is reported" {
  overruled = town("100 Oak St | 200 Oak St\n100 Oak St, 200 Oak St").overruled
  expect overruled.map(((line, _)) => line.number) == [2]
}

test "a corner that's written in pairs is no way round its barrier" {
  corner = town("0 Oak St, 0 Elm Ave\n0 Elm Ave, 100 Oak St\n0 Oak St | 100 Oak St")
  expect corner.neighbors == [[], [], []]
  expect corner.overruled.map(((line, why)) => (line.number, why))
    == [(1, :leads_round_barrier), (2, :leads_round_barrier)]
}

test "nor are lines that repeat parts of a corner, however many steps it takes" {
  streets =
    "0 Oak, 0 Elm, 0 Ash, 100 Oak\n0 Oak | 100 Oak\n0 Oak, 0 Elm\n0 Elm, 0 Ash\n0 Ash, 100 Oak"
  expect town(streets).neighbors == [[], [2], [1], []]
}

test "pairs that agree with their barrier stay open, and so does a way round the block" {
  corner = town("0 Oak, 0 Elm\n0 Elm | 100 Oak\n0 Oak | 100 Oak")
  expect corner.neighbors == [[1], [0], []] and corner.overruled == []

  square = town("0 Oak, 0 Elm\n0 Elm, 0 Ash\n0 Ash, 100 Oak\n0 Oak | 100 Oak")
  expect square.neighbors == [[1], [0, 2], [1, 3], [2]] and square.overruled == []
}

test "nobody gets across a barrier without leaving its corner, in any town" (seed: u32) {
  made = town(made_up.streets(seed))
  for corner in made.corners.blocks {
    for start in corner {
      bank = graph.reachable([start], block => made.neighbors[block].filter(it => corner.has(it)))
      for junction in made.junctions {
        expect bank.size == 1 or junction.sides.count(side => side.any(it => bank.has(it))) <= 1
      }
    }
  }
}

test "a triangle of streets stays open if one of its corners names another block" {
  streets = each(
    "0 Oak, 0 Elm\n0 Elm, 100 Oak\n0 Oak | 100 Oak, 0 Ash",
    "0 Oak, 0 Elm, 0 Ash\n0 Elm, 100 Oak\n0 Oak | 100 Oak",
  )
  expect town(streets).overruled == []
}
