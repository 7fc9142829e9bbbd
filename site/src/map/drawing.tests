import ../rules/street_list { StreetList }

test "a barrier is drawn across the end of the block where it stands" {
  (streets, x) = each(
    ("0 Oak, 100 Oak\nCanal: 100 Oak | 200 Oak\n200 Oak, 300 Oak", 113.0),
    ("0 Oak, 100 Oak\nCanal: 200 Oak | 100 Oak\n200 Oak, 300 Oak", 87.0),
  )
  town = Town(StreetList.read(streets))
  roads = road.roads(town, Corners(town))
  [bar] = barriers(town, Corners(town), roads) else panic("there's one barrier")

  // The distance is from the start of the 100 block, which is 100 long.
  expect bar.name == "Canal"
  expect point.middle(bar.across).minus(roads[1].at(0.0)).length().round() == x
}

test "a crescent isn't hidden under the block that it leaves and rejoins" {
  town = Town(StreetList.read("100 Oak, 0 Bow, 0 Oak\n100 Oak, 0 Bow, 200 Oak"))
  roads = road.roads(town, Corners(town))
  expect roads[0].at(0.5).minus(roads[1].at(0.5)).length() > 30.0
}
