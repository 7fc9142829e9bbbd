import ../rules/street_list { StreetList }

test "a barrier is drawn across the end of the block where it stands" {
  (streets, x) = each(
    ("0 Oak, 100 Oak\nCanal: 100 Oak | 200 Oak\n200 Oak, 300 Oak", 113.0),
    ("0 Oak, 100 Oak\nCanal: 200 Oak | 100 Oak\n200 Oak, 300 Oak", 87.0),
  )
  town = Town(StreetList.read(streets))
  roads = road.roads(town)
  [bar] = barriers(town, roads) else panic("there's one barrier")

  // The distance is from the start of the 100 block, which is 100 long.
  expect bar.name == "Canal"
  expect point.middle(bar.across).minus(roads[1].at(0.0)).length().round() == x
}

test "a crescent isn't hidden under the block that it leaves and rejoins" {
  town = Town(StreetList.read("100 Oak, 0 Bow, 0 Oak\n100 Oak, 0 Bow, 200 Oak"))
  roads = road.roads(town)
  expect roads[0].at(0.5).minus(roads[1].at(0.5)).length() > 30.0
}

test "a route goes up one curb and back down the other, and its arrows point that way" {
  roads = [Road { points: [Point {}, Point { x: 100.0 }] }]
  steps = [Step { block: 0, side: :odd }, Step { block: 0, side: :even }]
  expect route(Town(StreetList.read("0 Oak")), roads, steps)
    == "M15.0 10.0L50.0 10.0L85.0 10.0L85.0 -10.0L50.0 -10.0L15.0 -10.0"
  expect arrows(roads, steps[1..]) == "M28.0 -6.8L20.0 -10.0L28.0 -13.2Z"
}

test "a route follows the road to a step that begins somewhere else" {
  town = Town(StreetList.read("0 Oak, 0 Elm\n0 Oak, 0 Ash\n0 Oak, 0 Yew"))
  roads = [Road { points: [Point {}, Point { x: 100.0 }, Point { x: 100.0, y: 100.0 }] }]
  step = Step { block: 0, side: :odd, approach: [Stretch { block: 0, from: 2, to: 0 }] }
  expect route(town, roads, [step]).starts_with("M100.0 70.0L100.0 0.0L30.0 0.0L30.0 10.0")
}
