import test_tabs { css, open_tab }
import ../helpers {
  cut_names, downloaded_addresses, open_lists, open_town, share_among, village_for,
}

with test_tabs

test "a sheet goes up one side and back down the other, without the excluded doors" {
  set_time_limit(120s)
  tab = village_for(2)
  tab.click("Sheets")
  expect tab.texts(css("#sheet-1 li")) == [
    "1 Up Oak St, odd side 100–199 101 111",
    "2 Up Oak St, odd side 200–299, from Elm Ave Building 203: #2 #10",
    "3 Down Oak St, even side 200–299 206",
    "4 Up Elm Ave, odd side 1–49, from Oak St 7",
    "5 Down Elm Ave, even side 1–49 No doors. Walk on.",
    "6 Down Oak St, even side 100–199, from Elm Ave 104 102",
  ]
  expect tab.texts(css(".load")) == [
    "8 leaflets, about 17 min 6 houses, and 2 apartments in 1 building",
    "1 leaflet, about 4 min 1 house",
  ]
  expect tab.texts(css("#sheet-2 .leg-marker")) == ["1", "2"]
}

test "a sheet gives the way round, when one leg ends at a barrier and the next begins across it" {
  set_time_limit(120s)
  streets = """
    0 Oak St, 0 Yew St
    Canal: 100 Pine St | 100 Quay St, 0 Fir St
    0 Oak St, 100 Pine St
    0 Oak St, 100 Quay St
    100 Pine St, 0 Ash St
    100 Quay St, 0 Bay St
    """

  tab = open_lists("1 Oak St\n101 Pine St\n101 Quay St", streets)
  share_among(tab, 1)
  tab.click("Sheets")
  expect tab.texts(css(".stops")) == [
    "1",
    "First walk along 100–199 Quay St. 101",
    "No doors. Walk on.",
    "First walk along 100–199 Quay St, then 0–99 Oak St, then 100–199 Pine St. 101",
    "No doors. Walk on.",
    "First walk along 100–199 Pine St, then 0–99 Oak St. No doors. Walk on.",
  ]
}

test "all the sheets are printed, or just one, with no controls" {
  set_time_limit(120s)
  tab = village_for(2)
  tab.type("Volunteer for packet 2", "Ada")
  tab.click("Sheets")
  expect tab.texts(css(".paper h3")) == ["Packet 1", "Ada", "Unplaced"]
  tab.type("Campaign", "Vote Lee")
  tab.type("Show", "Packet 2")
  expect tab.is_visible("Print")
  tab.set_printing(true)
  expect tab.texts(css(".who")) == ["Ada Vote Lee"] and tab.count(css(".paper")) == 1
  expect not tab.is_visible("Print")
}

test "an exclusion that isn't working is pointed out before printing" {
  set_time_limit(120s)
  tab = open_lists("1 Oak St", "0 Oak St", "1 Oka St")
  tab.click("Sheets")
  tab.click("Check the lists")
  tab.type("Do not leaflet", "1 Oak St")
  tab.click("Sheets")
  expect not tab.is_visible("Check the lists") and tab.is_disabled("Print")
}

test "the example's sheets have a box for each of its doors" {
  set_time_limit(120s)
  tab = open_tab("/")
  tab.click("Sheets")
  expect tab.count(css(".door")) == 970 and not tab.is_visible("Check the lists")
}

test "the spreadsheet has the same walks" {
  set_time_limit(120s)
  tab = village_for(2)
  tab.type("Volunteer for packet 2", "Ada")
  tab.click("Sheets")
  tab.click("Download all as CSV")
  expect tab.downloads()[0].text().lines() == [
    "Packet,Volunteer,Leg,Address,Note",
    "1,,1,101 Oak St,",
    "1,,1,111 Oak St,",
    "1,,2,203 Oak St #2,",
    "1,,2,203 Oak St #10,",
    "1,,3,206 Oak St,",
    "1,,4,7 Elm Ave,",
    "1,,6,104 Oak St,",
    "1,,6,102 Oak St,",
    "2,Ada,1,301 Oak St,",
    "Unplaced,,,9 Ferry Rd,Ferry Rd isn't in the junctions",
    "Unplaced,,,The Old Mill,Needs a house number and then a street",
  ]

  tab.click("Territories")
  expect tab.is_visible("Unlock")
}

test "the spreadsheet says that it's UTF-8, or Excel would garble its accents" {
  set_time_limit(120s)
  tab = open_lists("12½ Peña St", "0 Peña St")
  tab.click("Sheets")
  tab.click("Download all as CSV")
  expect tab.downloads()[0].body.starts_with([0xef, 0xbb, 0xbf])
  expect tab.downloads()[0].text().lines()[1..] == ["1,,2,12½ Peña St,"]
}

test "the spreadsheet quotes a name, and doesn't let an address run as a formula" {
  set_time_limit(120s)
  tab = open_town("12 Oak St\n=1+1", names: [`Lee, "Ann"`])
  expect downloaded_addresses(tab) == ["12 Oak St", "'=1+1"]
  expect tab.downloads()[0].text().lines()[1] == `1,"Lee, ""Ann""",2,12 Oak St,`
}

test "no street name is cut by the edge of the map on any of the example's sheets" {
  set_time_limit(120s)
  tab = open_tab("/")
  expect tab.texts(css(".totals dd"))[..3] == ["970", "3", "10"]
  tab.click("Sheets")
  for sheet in 1..=12 { expect cut_names(tab, "#sheet-{sheet} .packet-map") == [] }

  // The nearby streets that there's room for are still named.
  expect tab.texts(css("#sheet-7 .faded .street-name")).sorted() == [
    "Birch St", "Birch St", "Main St", "Main St", "Orchard St", "Orchard St", "Station Rd",
    "Station Rd",
  ]
}
