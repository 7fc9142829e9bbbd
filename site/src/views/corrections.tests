import test_tabs { BrowserTab, css, open_blank_tab, open_tab }
import ../helpers {
  alone_on_oak, downloaded_addresses, oak_junction, oka_addresses, read_as, sheet_doors,
  sheet_loads, unknown_streets, unplaced_addresses,
}

with test_tabs

fn corrections(tab: BrowserTab) -> List<Text> {
  tab.click("Lists")
  tab.texts(css(".corrections .about"))
}

fn retype(tab: BrowserTab, list: Str, text: Str) {
  tab.click("Lists")
  tab.type(list, text)
}

fn oka_corrected() -> BrowserTab {
  tab = alone_on_oak(oka_addresses)
  read_as(tab, "Oka St", "Oak St")
  tab
}

test "a correction outlasts a reload and covers later lines, until it's removed" {
  set_time_limit(120s)
  tab = oka_corrected()
  tab.reload()
  expect sheet_loads(tab) == ["4 leaflets, about 12 min"]
  expect corrections(tab) == ["Oka St is read as Oak St"]

  retype(tab, "Addresses", "{oka_addresses}\n18 Oka St")
  expect sheet_doors(tab).size == 5 and unknown_streets(tab) == []

  tab.click("Lists")
  tab.click("Remove the correction for Oka St")
  expect corrections(tab) == [] and sheet_doors(tab) == ["12"]
  expect unplaced_addresses(tab) == ["14 Oka St", "16 Oka St #3", "18 Oka St", "113 Oka St"]
  expect tab.is_visible("Lock")
}

test "several spellings can be read as one street, and each is removed by itself" {
  set_time_limit(120s)
  tab = alone_on_oak("12 Oak St\n14 Oak\n16 Oak St Springfield")
  expect unknown_streets(tab) == ["Oak 1 door", "Oak St Springfield 1 door"]
  read_as(tab, "Oak", "Oak St")
  read_as(tab, "Oak St Springfield", "Oak St")
  expect sheet_doors(tab) == ["16", "14", "12"] and sheet_loads(tab) == ["3 leaflets, about 5 min"]
  expect corrections(tab) == ["Oak is read as Oak St", "Oak St Springfield is read as Oak St"]

  tab.click("Remove the correction for Oak")
  expect unplaced_addresses(tab) == ["14 Oak"]
}

test "a correction waits while the junctions have the misspelled street" {
  set_time_limit(120s)
  tab = oka_corrected()
  retype(tab, "Junctions", "{oak_junction}\n0 Oak St, 0 Oka St")
  expect corrections(tab)
    == ["Oka St is read as Oak St Not in use, since the junctions have Oka St."]
  expect unplaced_addresses(tab) == ["113 Oka St"] and unknown_streets(tab) == []
  expect downloaded_addresses(tab).sorted()
    == ["113 Oka St", "12 Oak St", "14 Oka St", "16 Oka St #3"]

  retype(tab, "Junctions", oak_junction)
  expect corrections(tab) == ["Oka St is read as Oak St"] and unplaced_addresses(tab) == []
  expect downloaded_addresses(tab) == ["113 Oak St", "16 Oak St #3", "14 Oak St", "12 Oak St"]
}

test "it waits while they lack the chosen street too, and another choice takes its place" {
  set_time_limit(120s)
  tab = oka_corrected()
  retype(tab, "Junctions", "0 Elm Ave")
  expect corrections(tab)
    == ["Oka St is read as Oak St Not in use, since the junctions don't have Oak St."]
  expect unknown_streets(tab) == ["Oka St 3 doors", "Oak St 1 door"]

  read_as(tab, "Oka St", "Elm Ave")
  expect unplaced_addresses(tab) == ["113 Elm Ave", "12 Oak St"]
  expect corrections(tab) == ["Oka St is read as Elm Ave"]
}

test "corrections are discarded with the campaign, and the example has none" {
  set_time_limit(120s)
  tab = oka_corrected()
  expect corrections(tab).size == 1
  tab.click(each("Clear all", "Load the example"))
  tab.click("Discard")
  expect corrections(tab) == []
}

test "a campaign that an older page saved has none" {
  set_time_limit(120s)
  tab = open_blank_tab()
  tab.store(:local, "campaign", `{"addresses":"14 Oka St","streets":"0 Oak St","volunteers":1}`)
  tab.visit("/")
  expect corrections(tab) == [] and unknown_streets(tab) == ["Oka St 1 door"]
}

test "two tabs can each make a correction, whatever the street is called" {
  set_time_limit(120s)
  first = alone_on_oak("12 __proto__\n14 Oka St")
  second = open_tab("/")
  read_as(first, "__proto__", "Oak St")
  read_as(second, "Oka St", "Oak St")
  first.reload()
  expect corrections(first) == ["__proto__ is read as Oak St", "Oka St is read as Oak St"]
  expect sheet_doors(second) == ["14", "12"]
}
