fn town(text: Str) -> Town { Town(StreetList.read(text)) }

test "all the blocks at a junction are neighbors" {
  expect town("100 Oak St, 200 Oak St, 100 Elm Ave\n200 Oak St, 300 Oak St").neighbors
    == [[1, 2], [0, 2, 3], [0, 1], [1]]
}

test "a barrier parts a junction's sides" {
  expect town("100 Oak St, 100 Elm Ave | 200 Oak St").neighbors == [[1], [0], []]
}

test "a barrier wins over a line that ignores it, even by way of a third block" {
  expect town("100 Oak St, 200 Oak St, 100 Elm Ave\n100 Oak St | 200 Oak St").neighbors
    == [[], [], []]
}

test "a block that's on both sides of a barrier is no way across it" {
  expect town("100 Oak St, 100 Elm Ave | 100 Elm Ave, 200 Oak St").neighbors == [[], [], []]
}

test "a building is on the block that has its street and number" {
  blocks = town("100 Oak St, 200 Oak St, 200 Elm Ave")
  found =
    [99, 100, 199, 200, 300].map(number => blocks.block_of(Building { street: "Oak St", number }))
  expect found == [none, 0, 0, 1, none]
}

test "the line that a barrier overrules is reported" {
  overruled = town("100 Oak St | 200 Oak St\n100 Oak St, 200 Oak St").overruled
  expect overruled.map(line => line.number) == [2]
}
