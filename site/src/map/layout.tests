import ../rules/helpers { grid, straight_street }
import ../rules/street_list { StreetList }

fn placed(streets: Str) -> List<Point> {
  town = Town(StreetList.read(streets))
  place_corners(town)
}

test "a grid comes out as the grid that it is" {
  (rows, columns) = each((2, 3), (3, 5), (5, 7), (9, 12))
  for corner, place in placed(grid(rows, columns)) {
    expected = Point { x: F64(corner % columns), y: F64(corner / columns) }
    expect place.minus(expected).length() < 0.05
  }
}

test "a lone street is drawn straight" {
  expect placed(straight_street("Oak St", each(2..12))).all(place => place.y.abs() < 0.05)
}

test "corners stay apart in a town that's no grid" {
  streets = each(
    "",
    "0 Oak\n0 Elm\n0 Ash\n0 Yew",
    "0 Oak, 0 Elm, 0 Ash, 0 Yew, 0 Fir, 0 Bay",
    "0 Oak, 100 Oak, 0 Loop\n100 Oak, 200 Oak, 100 Loop\n0 Loop, 100 Loop",
  )
  points = placed(streets)
  expect points.all(place => points.count(other => other.minus(place).length() < 0.15) == 1)
}
