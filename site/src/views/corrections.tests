import test_tabs { BrowserTab, css, open_tab }
import ../helpers {
  downloaded_addresses, listed_corrections, oak_junction, oka_addresses, open_saved, open_town,
  read_as, remove_correction, retype, sheet_doors, sheet_loads, unknown_streets, unplaced_addresses,
  warned_lines,
}

with test_tabs

fn oka_corrected() -> BrowserTab {
  tab = open_town(oka_addresses)
  read_as(tab, "Oka St", "Oak St")
  tab
}

test "a correction outlasts a reload and covers later lines, until it's removed" {
  set_time_limit(120s)
  tab = oka_corrected()
  tab.reload()
  expect sheet_loads(tab) == ["4 leaflets, about 12 min"]
  expect listed_corrections(tab) == ["Oka St is read as Oak St"]

  retype(tab, "Addresses", "{oka_addresses}\n18 Oka St")
  expect sheet_doors(tab).size == 5 and unknown_streets(tab) == []

  remove_correction(tab, "Oka St")
  expect listed_corrections(tab) == [] and sheet_doors(tab) == ["12"]
  expect unplaced_addresses(tab) == ["14 Oka St", "16 Oka St #3", "18 Oka St", "113 Oka St"]
  expect tab.is_visible("Lock")
}

test "several spellings can be read as one street, and each is removed by itself" {
  set_time_limit(120s)
  tab = open_town("12 Oak St\n14 Oak\n16 Oak St Springfield")
  expect unknown_streets(tab) == ["Oak 1 door", "Oak St Springfield 1 door"]
  read_as(tab, "Oak", "Oak St")
  read_as(tab, "Oak St Springfield", "Oak St")
  expect sheet_doors(tab) == ["16", "14", "12"] and sheet_loads(tab) == ["3 leaflets, about 5 min"]
  expect listed_corrections(tab)
    == ["Oak is read as Oak St", "Oak St Springfield is read as Oak St"]

  tab.click("Remove the correction for Oak")
  expect unplaced_addresses(tab) == ["14 Oak"]
}

test "an apartment after a street's quadrant needs no correction" {
  set_time_limit(120s)
  addresses = "12 Oak St NW\n14 Oak St NW 3B\n14 Oak St NW 4B"
  tab = open_town(addresses, "0 Oak St NW")
  expect unplaced_addresses(tab) == [] and sheet_doors(tab) == ["#3B", "#4B", "12"]
  expect sheet_loads(tab) == ["3 leaflets, about 7 min"]

  retype(tab, "Do not leaflet", "14 Oak St NW Apt 3B")
  expect sheet_doors(tab) == ["#4B", "12"]
}

test "corrections that make one house of two apartments get a warning" {
  set_time_limit(120s)
  tab = open_town("14 Oak Stret 3\n14 Oak Stret 4\n12 Oka St\n12 Oak St")
  for street in ["Oak Stret 3", "Oak Stret 4", "Oka St"] { read_as(tab, street, "Oak St") }
  expect sheet_doors(tab) == ["14", "12"] and not tab.is_disabled("Print")
  expect warned_lines(tab) == ["Line 1: 14 Oak Stret 3", "Line 2: 14 Oak Stret 4"]
  advice = "If that names a door, write it straight after the street, as in Apt 4."
  expect tab.texts(css(".problems span")) == [
    "Taken for the same door as line 2, since a correction drops “3”. {advice}",
    "Taken for the same door as line 1, since a correction drops “4”. {advice}",
  ]

  tab.type("Do not leaflet", "14 Oak St Apt 3")
  expect sheet_doors(tab) == ["12"] and tab.has_text(css(".list-warning"), "3 lines need a look")
}

test "a correction waits while the junctions have the misspelled street" {
  set_time_limit(120s)
  tab = oka_corrected()
  retype(tab, "Junctions", "{oak_junction}\n0 Oak St, 0 Oka St")
  expect listed_corrections(tab)
    == ["Oka St is read as Oak St Not in use, since the junctions have Oka St."]
  expect unplaced_addresses(tab) == ["113 Oka St"] and unknown_streets(tab) == []
  expect downloaded_addresses(tab).sorted()
    == ["113 Oka St", "12 Oak St", "14 Oka St", "16 Oka St #3"]

  retype(tab, "Junctions", oak_junction)
  expect listed_corrections(tab) == ["Oka St is read as Oak St"] and unplaced_addresses(tab) == []
  expect downloaded_addresses(tab) == ["113 Oak St", "16 Oak St #3", "14 Oak St", "12 Oak St"]
}

test "it waits while they lack the chosen street too, and another choice takes its place" {
  set_time_limit(120s)
  tab = oka_corrected()
  retype(tab, "Junctions", "0 Elm Ave")
  expect listed_corrections(tab)
    == ["Oka St is read as Oak St Not in use, since the junctions don't have Oak St."]
  expect unknown_streets(tab) == ["Oka St 3 doors", "Oak St 1 door"]

  read_as(tab, "Oka St", "Elm Ave")
  expect unplaced_addresses(tab) == ["113 Elm Ave", "12 Oak St"]
  expect listed_corrections(tab) == ["Oka St is read as Elm Ave"]
}

test "corrections are discarded with the campaign, and the example has none" {
  set_time_limit(120s)
  tab = oka_corrected()
  expect listed_corrections(tab).size == 1
  tab.click(each("Clear all", "Load the example"))
  tab.click("Discard")
  expect listed_corrections(tab) == []
}

test "a campaign that an older page saved has none" {
  set_time_limit(120s)
  tab = open_saved(`{"addresses":"14 Oka St","streets":"0 Oak St","volunteers":1}`)
  expect listed_corrections(tab) == [] and unknown_streets(tab) == ["Oka St 1 door"]
}

test "two tabs can each make a correction, whatever the street is called" {
  set_time_limit(120s)
  first = open_town("12 __proto__\n14 Oka St")
  second = open_tab("/")
  read_as(first, "__proto__", "Oak St")
  read_as(second, "Oka St", "Oak St")
  first.reload()
  expect listed_corrections(first) == ["__proto__ is read as Oak St", "Oka St is read as Oak St"]
  expect sheet_doors(second) == ["14", "12"]
}
