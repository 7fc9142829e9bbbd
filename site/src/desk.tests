// Follows pasted lines through all the stages, on one block with one volunteer.
import test_tabs { BrowserTab, css }
import ./helpers { open_lists, share_among }

with test_tabs

fn open_oak_street(addresses: [Text], exclusions: Str = "") -> BrowserTab {
  tab = open_lists(addresses.join("\n"), "0 Oak St", exclusions)
  share_among(tab, 1)
  tab
}

// The doors in packets, the unplaced and the excluded.
fn totals(tab: BrowserTab) -> List<Text> {
  tab.click("Territories")
  tab.texts(css(".totals dd"))[..3]
}

// The doors on each leg of the walk that has any.
fn sheet(tab: BrowserTab) -> List<Text> {
  tab.click("Sheets")
  tab.texts(css(".stops")).filter(stops => stops != "No doors. Walk on.")
}

test "a town, a state, a postcode or a note leaves a house a house" {
  set_time_limit(120s)
  tab = open_oak_street([
    "2 Oak St, Miami, FL 33101", "4 Oak St, FL 33101", "6 Oak St, Miami, FL",
    "8 Oak St, Carlton 3053", "10 Oak St (2 dogs)", "12 Oak St, Leeds LS1 4AB",
    "14 Oak St, Miami, FL, 33101", "16 Oak St - no junk mail",
  ])
  expect totals(tab) == ["8", "0", "0"]
  expect sheet(tab) == ["16 14 12 10 8 6 4 2"]
}
