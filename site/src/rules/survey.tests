import ./helpers { survey_of }

test "a block costs its two sides, its houses, and each building and apartment" {
  survey = survey_of(
    "100 Oak St, 200 Oak St, 100 Elm Ave",
    "101 Oak St\n102 Oak St\n201 Oak St Apts 1-10\n204 Oak St\n9 Far Rd",
  )
  expect survey.doors.map(doors => doors.size) == [2, 11, 0]
  expect survey.seconds == [180 + 2 * 45, 180 + 45 + 180 + 10 * 15, 180]
}

test "a building's main door isn't also a house" {
  survey = survey_of("100 Oak St", "101 Oak St\n101 Oak St rear\n103 Oak St")
  expect Tally.from_doors(survey.doors[0]) == Tally { houses: 1, buildings: 1, apartments: 2 }
}
