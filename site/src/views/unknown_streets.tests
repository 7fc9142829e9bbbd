import test_tabs { css, open_tab, role }
import ../helpers {
  downloaded_addresses, oka_addresses, open_campaign, open_town, read_as, sheet_doors, sheet_loads,
  unknown_streets, unplaced_addresses,
}
import ../rules/campaign { Campaign }

with test_tabs

test "one choice places every door of a misspelled street, and changes no pasted text" {
  set_time_limit(120s)
  tab = open_town(oka_addresses)
  expect unplaced_addresses(tab).size == 3 and unknown_streets(tab) == ["Oka St 3 doors"]

  read_as(tab, "Oka St", "Oak St")
  expect unplaced_addresses(tab) == [] and unknown_streets(tab) == [] and tab.is_visible("Lock")
  expect sheet_loads(tab) == ["4 leaflets, about 12 min"]
  expect downloaded_addresses(tab) == ["113 Oak St", "16 Oak St #3", "14 Oak St", "12 Oak St"]
  tab.click("Lists")
  expect tab.value("Addresses") == oka_addresses
}

test "a correction leaves other streets and unreadable lines alone" {
  set_time_limit(120s)
  tab = open_town("12 Oak St\n14 Oka St\n912 Oka St\n16 Oka Ave\n12-14 Oka St\n918 Oak St")
  expect unknown_streets(tab) == ["Oka St 2 doors", "Oka Ave 1 door"]

  read_as(tab, "Oka St", "Oak St")
  expect unknown_streets(tab) == ["Oka Ave 1 door"]
  expect sheet_doors(tab) == ["14", "12"] and sheet_loads(tab) == ["2 leaflets, about 5 min"]
  expect tab.texts(css(".unplaced li")) == [
    "912 Oak St No block of Oak St has this number",
    "918 Oak St No block of Oak St has this number",
    "16 Oka Ave Oka Ave isn't in the junctions",
    "12-14 Oka St The house number could mean more than one thing",
  ]
}

test "streets come by their doors and then alphabetically, and so do the choices" {
  set_time_limit(120s)
  tab = open_campaign(Campaign {
    addresses: "1 Fir Rd\n1 fir road\n1 Yew Rd Apts 1-3\n1 École Way\n1 Ash Rd\n2 Ash Rd\n1 Box Rd",
    streets: "0 Oak St, 100 Oak St, 0 Tenth Ave\n100 Oak St, 0 Élan St, 0 2nd Ave",
    exclusions: "2 Ash Rd\n1 Box Rd",
  })

  expect unknown_streets(tab)
    == ["Yew Rd 3 doors", "Ash Rd 1 door", "École Way 1 door", "Fir Rd 1 door"]
  tab.click("Read Fir Rd as…")
  expect tab.texts(role(:menuitem)) == ["2nd Ave", "10th Ave", "Élan St", "Oak St"]

  tab.press("escape")
  expect unknown_streets(tab).size == 4
}

test "with no junctions, there's nothing to choose" {
  set_time_limit(120s)
  tab = open_campaign(Campaign { addresses: "1 Oak St" })
  expect unknown_streets(tab) == ["Oak St 1 door"] and tab.is_disabled("Read Oak St as…")
}

test "a corrected door is still excluded, and is one door with its twin" {
  set_time_limit(120s)
  tab = open_town(
    "12 Oak St\n12 Oka St\n14 Oka St\n16 Oka St\n18 Oak St\n20 Oka St",
    exclusions: "14 Oka St\n16 Oak St\n18 Oka St",
  )
  read_as(tab, "Oka St", "Oak St")
  expect tab.texts(css(".totals dd"))[..3] == ["2", "0", "3"]
  expect not tab.is_visible("Check the lists")
  expect downloaded_addresses(tab) == ["20 Oak St", "12 Oak St"]
  tab.click(role(:tab, "Doors"))
  expect tab.texts(css("tbody td:last-child"))
    == ["Packet 1", "Duplicate", "Excluded", "Excluded", "Excluded", "Packet 1"]
}

test "the example names only Ferry Rd, and that doesn't print" {
  set_time_limit(120s)
  tab = open_tab("/")
  expect tab.texts(css(".totals dd"))[..3] == ["970", "3", "10"]
  expect unknown_streets(tab) == ["Ferry Rd 1 door"] and tab.is_visible("Read Ferry Rd as…")
  tab.click("Sheets")
  expect tab.texts(css(".paper:last-child")) == [
    "Unplaced These addresses are in no packet. 14 Ferry Rd Ferry Rd isn't in the junctions "
      + "912 Main St No block of Main St has this number "
      + "The Old Mill Needs a house number and then a street",
  ]

  tab.click("Territories")
  tab.click("Read Ferry Rd as…")
  expect tab.is_visible(role(:menuitem, "Main St"))
  tab.set_printing(true)
  expect not tab.is_visible(css(".unknown-streets")) and tab.is_visible(css(".unplaced"))
  expect not tab.is_visible(role(:menuitem, "Main St"))
}
