// Follows pasted lines through all the stages, on one street with one volunteer.
import test_tabs { BrowserTab, css, role }
import ./helpers { downloaded_addresses, open_town, retype, sheet_loads, totals, warned_lines }

with test_tabs

// The doors on each leg of the walk that has any.
fn sheet(tab: BrowserTab) -> List<Text> {
  tab.click("Sheets")
  tab.texts(css(".stops")).filter(stops => stops != "No doors. Walk on.")
}

test "a town, a state, a postcode or a note leaves a house a house" {
  set_time_limit(120s)
  lines = """
    2 Oak St, Miami, FL 33101
    4 Oak St, FL 33101
    6 Oak St, Miami, FL
    8 Oak St, Carlton 3053
    10 Oak St (2 dogs)
    12 Oak St, Leeds LS1 4AB
    14 Oak St, Miami, FL, 33101
    16 Oak St - no junk mail
    """

  tab = open_town(lines)
  expect totals(tab) == ["8", "0", "0"]
  expect sheet(tab) == ["16 14 12 10 8 6 4 2"]
}

test "forty spaces are forty doors" {
  set_time_limit(120s)
  tab = open_town(List.filled_by(40, at => "12 Oak St, Spc {at + 1}").join("\n"))
  expect totals(tab) == ["40", "0", "0"]
  expect sheet(tab) == ["Building 12: " + List.filled_by(40, at => "#{at + 1}").join(" ")]
  expect tab.texts(css(".load b")) == ["40 leaflets, about 16 min"]
}

test "an apartment has its own box, whichever word names it" {
  set_time_limit(120s)
  lines = """
    20 Oak St, Apt12B
    20 Oak St Apt14B
    20 Oak St, Unit5
    20 Oak St, No. 6
    20 Oak St Trlr 7
    """

  tab = open_town(lines)
  expect sheet(tab) == ["Building 20: #5 #6 #7 #12B #14B"]
}

test "an excluded apartment stays out however it's joined to its number" {
  set_time_limit(120s)
  lines = """
    18 Oak St, Apt 3
    18 Oak St, Apt3
    18 Oak St Apt-3
    18 Oak St, Apt: 3
    18 Oak St, Apt 4
    """

  tab = open_town(lines, exclusions: each("18 Oak St Apt 3", "18 oak street unit3"))
  expect totals(tab) == ["1", "0", "1"]
  expect sheet(tab) == ["Building 18: #4"]
  tab.click("Download all as CSV")
  expect tab.downloads()[0].text().lines()[1..] == ["1,,2,18 Oak St #4,"]
}

test "a floor is one door however it's written, and isn't the apartment of that number" {
  set_time_limit(120s)
  lines = """
    14 Oak St, Fl 2
    14 OAK ST FL 3
    14 Oak St, 2nd floor
    14 Oak St 3rd Fl
    14 Oak St, second floor
    14 Oak St Apt 2
    """

  tab = open_town(lines)
  expect sheet(tab) == ["Building 14: #2 #Floor 2 #Floor 3"]
  tab.click(role(:tab, "Doors"))
  expect tab.texts(css("tbody td:last-child"))
    == ["Packet 1", "Packet 1", "Duplicate", "Duplicate", "Duplicate", "Packet 1"]
}

test "excluding a floor keeps it out, and leaves the floor above" {
  set_time_limit(120s)
  tab = open_town(
    "14 Oak St, Floor 2\n14 Oak St, 2nd floor\n14 Oak St, Floor 3",
    exclusions: each("14 Oak St, Fl 2", "14 Oak St, Floor 2"),
  )
  expect sheet(tab) == ["Building 14: #Floor 3"]
  expect not tab.is_visible("Check the lists")
}

test "a door with an unknown word is unplaced, and as an exclusion keeps its building out" {
  set_time_limit(120s)
  lines = "12 Oak St, Berth 4\n12 Oak St, Berth 5\n12 Oak St Apt 1\n14 Oak St"
  tab = open_town(lines)
  expect sheet(tab) == ["14 Building 12: #1"]
  expect tab.texts(css(".unplaced li")) == [
    "12 Oak St, Berth 4 The apartment is missing or unclear",
    "12 Oak St, Berth 5 The apartment is missing or unclear",
  ]

  retype(tab, "Do not leaflet", "12 Oak St, Berth 4")
  expect totals(tab) == ["1", "0", "3"]
  expect sheet(tab) == ["14"] and not tab.is_visible("Check the lists")
}

test "a range and then another apartment isn't read as a longer range" {
  set_time_limit(120s)
  tab = open_town(
    "12 Oak St Apts 1-3, 7\n14 Oak St Apts 1-5\n16 Oak St",
    exclusions: "14 Oak St Apts 1-2, 4",
  )
  expect sheet(tab) == ["16"]
  expect tab.texts(css(".unplaced b")) == ["12 Oak St Apts 1-3, 7"]
  expect tab.is_visible("Check the lists")
}

test "a door that's added to a line with 'and' isn't dropped" {
  set_time_limit(120s)
  tab = open_town(
    "12 Oak St Apts 1-2, and 5\n14 Oak St\n16 Oak St",
    exclusions: "14 Oak St, and 16 Oak St",
  )
  expect tab.is_visible("Check the lists")
  expect tab.texts(css(".unplaced b")) == ["12 Oak St Apts 1-2, and 5"]
}

test "a rear unit and a basement apartment are two doors after a comma too" {
  set_time_limit(120s)
  tab = open_town(
    "12 Oak St, Front Unit\n12 Oak St, Rear Unit\n12 Oak St, Basement Apt",
    exclusions: "12 Oak St Rear Unit",
  )
  expect sheet(tab) == ["Building 12: #Basement #Front"]
}

test "an excluded apartment stays out whether its floor comes first or last" {
  set_time_limit(120s)
  tab = open_town(
    "14 Oak St, Fl 2, Apt 3\n14 Oak St, Apt 3, Fl 2\n14 Oak St, Fl 2, Apt 4",
    exclusions: "14 Oak St, Fl 2, Apt 3",
  )
  expect sheet(tab) == ["Building 14: #Floor 2, Apt 4"]
}

test "doors that are taken for one, since the page ignores what parts them, get a warning" {
  set_time_limit(120s)
  lines = """
    12 Oak St, Boat Slip 4
    12 Oak St, Boat Slip 5
    14 Oak St, Sunny Acres Spc 4
    16 Oak St, Spaces 1-40
    18 Oak St Apts 1-9
    """

  tab = open_town(lines, exclusions: "18 Oak St, Oak Towers Apt 4")
  expect sheet(tab) == ["16 14 12"]
  expect tab.has_text(css(".list-warning"), "4 lines need a look")
  tab.click("Check the lists")
  advice = "If that names a door, write it straight after the street, as in Apt 4."
  expect tab.texts(css(".problems span")) == [
    "Taken for the same door as line 1, since “boat slip 5” is ignored. {advice}",
    "Read as 14 Oak St, since “sunny acres spc 4” is ignored. {advice}",
    "Read as 16 Oak St, since “spaces 1-40” is ignored. {advice}",
    "Read as 18 Oak St, since “oak towers apt 4” is ignored. {advice}",
  ]
}

test "an exclusion that's only partly read keeps its building out, and says so" {
  set_time_limit(120s)
  tab = open_town(
    "12 Oak St Apts 1-4\n14 Oak St\n16 Oak St, Upper\n18 Oak St",
    exclusions: "12 Oak St Apt 3 dog\n14 Oak St, 2 dogs\n16 Oak St, Upper and Lower",
  )
  expect sheet(tab) == ["18"]
  tab.click("Check the lists")
  expect tab.texts(css(".problems span")) == [
    "The apartment is missing or unclear. For now, this keeps out all of 12 Oak St.",
    "Put each address on a line of its own. For now, this keeps out all of 14 Oak St.",
    "The apartment is missing or unclear. For now, this keeps out all of 16 Oak St.",
  ]
}

const fuller_doors = """
  12 Oak St
  12 Oak St Apt 3
  12 Oak St, Fl 2, Apt 3
  12 Oak St, Apt 4, Fl 2
  12 Oak St, Bldg 2, Apt 5
  """

test "an exclusion covers a door that's written more fully, or less" {
  set_time_limit(120s)
  (exclusion, left, is_warned_of) = each(
    ("", "#3 #Bldg 2, Apt 5 #Floor 2, Apt 3 #Floor 2, Apt 4", false),
    ("12 Oak St Apt 3", "#Bldg 2, Apt 5 #Floor 2, Apt 4", false),
    ("12 Oak St, Fl 2, Apt 3", "#Bldg 2, Apt 5 #Floor 2, Apt 4", false),
    ("12 Oak St Fl 2", "#3 #Bldg 2, Apt 5", false),
    ("12 Oak St, Bldg 1, Apt 5", "#3 #Bldg 2, Apt 5 #Floor 2, Apt 3 #Floor 2, Apt 4", true),
  )
  tab = open_town(fuller_doors, exclusions: exclusion)
  expect sheet(tab) == ["Building 12: Main door {left}"]
  expect tab.is_visible("Check the lists") == is_warned_of
}

test "an exclusion with a remark and no comma keeps its building out, and says so" {
  set_time_limit(120s)
  tab = open_town(
    "12 Oak St\n14 Oak St Apts 1-2\n16 Oak St Apts 1-2\n18 Oak St",
    exclusions: "12 Oak St dog\n14 Oak St Springfield IL\n16 Oak St Apt 7",
  )
  expect sheet(tab) == ["18 Building 16: #1 #2"] and not tab.is_disabled("Print")
  expect totals(tab) == ["3", "0", "3"]
  tab.click("Check the lists")
  expect tab.texts(css(".problems span")) == [
    "Only its beginning matches an address. For now, this keeps out all of 12 Oak St.",
    "Only its beginning matches an address. For now, this keeps out all of 14 Oak St.",
    "Matches no address, so it keeps nothing out.",
  ]
}

test "a quadrant after the street's comma belongs to the street, in both lists" {
  set_time_limit(120s)
  lines = "12 Oak St, NW\n12 Oak St, NE, Washington, DC\n14 Oak St NW\n16 Oak St, NW, Apt 3"
  tab = open_town(lines, "0 Oak St NW, 0 Oak St NE", "14 Oak St, NW")
  expect totals(tab) == ["3", "0", "1"] and not tab.is_visible("Check the lists")
  expect sheet(tab).sorted() == ["12", "Building 16: #3 12"]
  tab.click("Download all as CSV")
  expect tab.downloads()[0].text().lines()[1..].map(row => Text(row.split(',').list()[3])).sorted()
    == ["12 Oak St NE", "12 Oak St NW", "16 Oak St NW #3"]
}

test "a British postcode leaves a house a house, though it may begin like a room" {
  set_time_limit(120s)
  lines = """
    12 Oak St, RM1 1AA
    14 Oak St, PH1 5EJ
    16 Oak St, LS1 4AB
    18 Oak St, Omaha, NE
    20 Oak St, Rm1
    """

  tab = open_town(lines)
  expect sheet(tab) == ["Building 20: #Room 1 18 16 14 12"]
  expect totals(tab) == ["5", "0", "0"] and not tab.is_visible("Check the lists")
}

test "a phone number is a remark, in either list" {
  set_time_limit(120s)
  tab = open_town(
    "12 Oak St\n14 Oak St\n16 Oak St Apts 1-3",
    exclusions: "12 Oak St, (555) 123-4567\n16 Oak St Apt 3 (555) 123-4567",
  )
  expect sheet(tab) == ["Building 16: #1 #2 14"] and not tab.is_disabled("Print")
  expect warned_lines(tab) == []

  tab.type("Do not leaflet", "")
  tab.type("Addresses", "12 Oak St,(555) 123-4567\n12 Oak St,617.555.0199")
  expect warned_lines(tab) == []
  expect sheet(tab) == ["12"] and sheet_loads(tab) == ["1 leaflet, about 4 min"]
}

test "an exclusion that names a door keeps out a plain house, but no other apartments" {
  set_time_limit(120s)
  tab = open_town(
    "12 Oak St\n14 Oak St\n16 Oak St Apts 1-2\n18 Oak St",
    exclusions: "12 Oak St Apt 3\n14 Oak St (2026)\n16 Oak St Apt 7",
  )
  expect sheet(tab) == ["18 Building 16: #1 #2"] and not tab.is_disabled("Print")
  expect totals(tab) == ["3", "0", "2"]
  expect warned_lines(tab) == ["Line 1: 12 Oak St Apt 3", "Line 3: 16 Oak St Apt 7"]
  expect tab.texts(css(".problems span")) == [
    "Names a door, but only a house is listed there. For now, this keeps out all of 12 Oak St.",
    "Matches no address, so it keeps nothing out.",
  ]
}

test "a year in brackets needs no such warning, from 1900 to 2099" {
  set_time_limit(120s)
  (year, is_warned_of) = each((1899, true), (1900, false), (2099, false), (2100, true))
  tab = open_town("12 Oak St\n14 Oak St", exclusions: "12 Oak St ({year})")
  expect sheet(tab) == ["14"]
  tab.click("Lists")
  warning =
    "Names a door, but only a house is listed there. For now, this keeps out all of 12 Oak St."
  expect tab.texts(css(".problems span")) == if is_warned_of { [warning] } else { [] }
}

test "North St isn't N St, and a street's own name is written in full" {
  set_time_limit(120s)
  tab = open_town(
    "12 N St\n12 North St\n14 north street\n2 Court St\n2 North Main Street\n2 N Main St",
    "0 N St, 0 North St, 0 Court St, 0 N Main St",
  )
  doors: List<Text> = ["12 N St", "12 North St", "14 North St", "2 Court St", "2 N Main St"]
  expect downloaded_addresses(tab).sorted() == doors and totals(tab) == ["5", "0", "0"]

  retype(tab, "Do not leaflet", "12 N St")
  expect downloaded_addresses(tab).sorted() == doors[1..]
}
