import test_tabs { BrowserTab, css, open_tab }
import ../helpers {
  doors_by_packet, downloaded_addresses, downloaded_holders, oak_junction, oka_addresses,
  open_campaign, open_saved, open_town, read_as, remove_correction, retype, row_addresses,
  row_streets, sheet_doors, sheet_loads, unknown_streets, unplaced_addresses, warned_lines,
  workloads,
}
import ../rules/campaign { Campaign }
import ../rules/helpers as towns { blocks_of }

with test_tabs

fn corrections(tab: BrowserTab) -> List<Text> {
  tab.click("Lists")
  tab.texts(css(".corrections .about"))
}

fn oka_corrected() -> BrowserTab {
  tab = open_town(oka_addresses)
  read_as(tab, "Oka St", "Oak St")
  tab
}

test "a correction outlasts a reload and covers later lines, until it's removed" {
  set_time_limit(120s)
  tab = oka_corrected()
  tab.reload()
  expect sheet_loads(tab) == ["4 leaflets, about 12 min"]
  expect corrections(tab) == ["Oka St is read as Oak St"]

  retype(tab, "Addresses", "{oka_addresses}\n18 Oka St")
  expect sheet_doors(tab).size == 5 and unknown_streets(tab) == []

  remove_correction(tab, "Oka St")
  expect corrections(tab) == [] and sheet_doors(tab) == ["12"]
  expect unplaced_addresses(tab) == ["14 Oka St", "16 Oka St #3", "18 Oka St", "113 Oka St"]
  expect tab.is_visible("Lock")
}

test "several spellings can be read as one street, and each is removed by itself" {
  set_time_limit(120s)
  tab = open_town("12 Oak St\n14 Oak\n16 Oak St Springfield")
  expect unknown_streets(tab) == ["Oak 1 door", "Oak St Springfield 1 door"]
  read_as(tab, "Oak", "Oak St")
  read_as(tab, "Oak St Springfield", "Oak St")
  expect sheet_doors(tab) == ["16", "14", "12"] and sheet_loads(tab) == ["3 leaflets, about 5 min"]
  expect corrections(tab) == ["Oak is read as Oak St", "Oak St Springfield is read as Oak St"]

  tab.click("Remove the correction for Oak")
  expect unplaced_addresses(tab) == ["14 Oak"]
}

test "an apartment after a street's quadrant needs no correction" {
  set_time_limit(120s)
  addresses = "12 Oak St NW\n14 Oak St NW 3B\n14 Oak St NW 4B"
  tab = open_town(addresses, "0 Oak St NW")
  expect unplaced_addresses(tab) == [] and sheet_doors(tab) == ["#3B", "#4B", "12"]
  expect sheet_loads(tab) == ["3 leaflets, about 7 min"]

  retype(tab, "Do not leaflet", "14 Oak St NW Apt 3B")
  expect sheet_doors(tab) == ["#4B", "12"]
}

test "corrections that make one house of two apartments get a warning" {
  set_time_limit(120s)
  tab = open_town("14 Oak Stret 3\n14 Oak Stret 4\n12 Oka St\n12 Oak St")
  for street in ["Oak Stret 3", "Oak Stret 4", "Oka St"] { read_as(tab, street, "Oak St") }
  expect sheet_doors(tab) == ["14", "12"] and not tab.is_disabled("Print")
  expect warned_lines(tab) == ["Line 1: 14 Oak Stret 3", "Line 2: 14 Oak Stret 4"]
  advice = "If that names a door, write it straight after the street, as in Apt 4."
  expect tab.texts(css(".problems span")) == [
    "Taken for the same door as line 2, since a correction drops “3”. {advice}",
    "Taken for the same door as line 1, since a correction drops “4”. {advice}",
  ]

  tab.type("Do not leaflet", "14 Oak St Apt 3")
  expect sheet_doors(tab) == ["12"] and tab.has_text(css(".list-warning"), "3 lines need a look")
}

test "a correction waits while the junctions have the misspelled street" {
  set_time_limit(120s)
  tab = oka_corrected()
  retype(tab, "Junctions", "{oak_junction}\n0 Oak St, 0 Oka St")
  expect corrections(tab)
    == ["Oka St is read as Oak St Not in use, since the junctions have Oka St."]
  expect unplaced_addresses(tab) == ["113 Oka St"] and unknown_streets(tab) == []
  expect downloaded_addresses(tab).sorted()
    == ["113 Oka St", "12 Oak St", "14 Oka St", "16 Oka St #3"]

  retype(tab, "Junctions", oak_junction)
  expect corrections(tab) == ["Oka St is read as Oak St"] and unplaced_addresses(tab) == []
  expect downloaded_addresses(tab) == ["113 Oak St", "16 Oak St #3", "14 Oak St", "12 Oak St"]
}

test "it waits while they lack the chosen street too, and another choice takes its place" {
  set_time_limit(120s)
  tab = oka_corrected()
  retype(tab, "Junctions", "0 Elm Ave")
  expect corrections(tab)
    == ["Oka St is read as Oak St Not in use, since the junctions don't have Oak St."]
  expect unknown_streets(tab) == ["Oka St 3 doors", "Oak St 1 door"]

  read_as(tab, "Oka St", "Elm Ave")
  expect unplaced_addresses(tab) == ["113 Elm Ave", "12 Oak St"]
  expect corrections(tab) == ["Oka St is read as Elm Ave"]
}

test "corrections are discarded with the campaign, and the example has none" {
  set_time_limit(120s)
  tab = oka_corrected()
  expect corrections(tab).size == 1
  tab.click(each("Clear all", "Load the example"))
  tab.click("Discard")
  expect corrections(tab) == []
}

test "a campaign that an older page saved has none" {
  set_time_limit(120s)
  tab = open_saved(`{"addresses":"14 Oka St","streets":"0 Oak St","volunteers":1}`)
  expect corrections(tab) == [] and unknown_streets(tab) == ["Oka St 1 door"]
}

test "one that it saved with short street names keeps its lock and its corrections" {
  set_time_limit(120s)
  saved = `{"addresses":"1 Oak St\n1 North St\n3 Nroth St\n3 Court Rd",`
    + `"streets":"0 Oak St, 0 North St","corrections":{"Nroth St":"N St","Ct Rd":"Oak St"},`
    + `"volunteers":2,"names":["Ann","Bob"],"holders":[0,1],`
    + `"locked":[[{"street":"Oak St","low":0,"high":99}],[{"street":"N St","low":0,"high":99}]]}`
  tab = open_saved(saved)
  for _ in 0..2 {
    expect tab.is_visible("Unlock")
    expect corrections(tab) == ["Nroth St is read as North St", "Court Rd is read as Oak St"]
    expect downloaded_holders(tab)
      == ["Ann: 1 Oak St", "Ann: 3 Oak St", "Bob: 1 North St", "Bob: 3 North St"]
    tab.reload()
  }
}

test "two tabs can each make a correction, whatever the street is called" {
  set_time_limit(120s)
  first = open_town("12 __proto__\n14 Oka St")
  second = open_tab("/")
  read_as(first, "__proto__", "Oak St")
  read_as(second, "Oka St", "Oak St")
  first.reload()
  expect corrections(first) == ["__proto__ is read as Oak St", "Oka St is read as Oak St"]
  expect sheet_doors(second) == ["14", "12"]
}

test "under a lock, a correction is a late change, and removing it leaves nothing behind" {
  set_time_limit(120s)
  tab = open_campaign(Campaign {
    addresses: row_addresses() + "21 Oka St\n401 Oka St",
    streets: row_streets + "300 Oak St, 400 Oak St",
    volunteers: 2,
    limit: 36,
  })

  tab.click("Lock")
  (before, doors) = (workloads(tab), doors_by_packet(tab, 2))
  expect before.map(lines => copy lines[1]) == ["1 40 leaflets 36 min", "2 40 leaflets 36 min"]

  read_as(tab, "Oka St", "Oak St")
  expect tab.is_visible("Unlock")
  expect workloads(tab).map(lines => lines[1..].join(", "))
    == ["1 Over the limit 41 leaflets 37 min", "2 40 leaflets 36 min, 3 1 leaflet 4 min"]
  expect doors_by_packet(tab, 3) == [doors[0].replace(" 20 ", " 20 21 "), doors[1], "401"]
  expect doors[1].ends_with("320")

  remove_correction(tab, "Oka St")
  expect workloads(tab) == before and tab.is_visible("Unlock")
}

test "a locked packet that a barrier has cut keeps the same part, whichever gains or loses doors" {
  set_time_limit(120s)
  is_removal = each(false, true)
  tab = open_campaign(Campaign {
    addresses: "1 Oak St\n2 Oak St\n101 Oak St\n102 Oka St\n103 Oka St\n201 Oak St\n301 Oak St",
    streets: "0 Oak St | 100 Oak St\n0 Oak St, 200 Oak St\n200 Oak St, 300 Oak St\n100 Oak St, 300 Oak St",
    corrections: if is_removal { Map.of(["Oka St"], it => (Text(it), "Oak St")) } else { Map() },
    volunteers: 2,
    limit: each(none, some(60)),
    locked: [blocks_of("0 Oak St, 100 Oak St"), blocks_of("200 Oak St, 300 Oak St")],
    holders: [0, 1],
  })

  expect doors_by_packet(tab, 2)
    == if is_removal { ["101 102 103", "1 2 201 301"] } else { ["1 2", "101 201 301"] }

  if is_removal { remove_correction(tab, "Oka St") } else { read_as(tab, "Oka St", "Oak St") }
  tab.reload()
  expect tab.is_visible("Unlock")
  expect doors_by_packet(tab, 2)
    == if is_removal { ["101", "1 2 201 301"] } else { ["1 2", "101 102 103 201 301"] }
}

test "a late block that has joined a locked packet stays there, though a correction fills that" {
  set_time_limit(120s)
  tab = open_campaign(Campaign {
    addresses: "1 Oak St\n2 Oka St\n3 Oka St\n101 Oak St\n201 Oak St\n202 Oak St",
    streets: row_streets,
    volunteers: 2,
    limit: each(none, some(9)),
    locked: [blocks_of("0 Oak St"), blocks_of("200 Oak St")],
    holders: [0, 1],
  })

  expect doors_by_packet(tab, 2) == ["1 101", "201 202"]
  read_as(tab, "Oka St", "Oak St")
  expect doors_by_packet(tab, 2) == ["1 2 3 101", "201 202"]
}
