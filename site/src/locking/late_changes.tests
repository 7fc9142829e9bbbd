// Locks the territories, changes the lists, and reads back what has stayed put.
import test_tabs { css }
import ../helpers {
  ann_and_bob, change_campaign, doors_by_packet, downloaded_addresses, downloaded_holders,
  oak_junction, open_lists, open_town, retype, rewrite_lists, share_among, unplaced_addresses,
  village_addresses, village_for,
}

with test_tabs

test "printed territories stay put when the lists change, until they're unlocked" {
  set_time_limit(120s)
  tab = village_for(3)
  tab.click("Sheets")
  tab.set_printing(true)
  tab.set_printing(false)
  retype(tab, "Addresses", "{village_addresses}\n9 Elm Ave Apts 1-50")
  tab.type("Do not leaflet", "203 Oak St")
  tab.reload()
  expect tab.texts(css(".roster .doors")) == ["56 doors", "1 door", "1 door"]
  expect tab.is_disabled("Volunteers") and tab.is_disabled("Try another split")

  tab.click("Unlock")
  tab.press("escape")
  expect tab.is_disabled("Volunteers")
  tab.click("Unlock")
  tab.click("Share afresh")
  expect tab.texts(css(".roster .doors")) == ["5 doors", "52 doors", "1 door"]
}

const winding_streets = """
  200 Oak Ave, 100 Oak Ave
  100 Birch Ave, 200 Ash St, 200 Birch Ave
  0 Oak St, 0 Oak Ave
  200 Elm St, 100 Birch Ave
  0 Birch St, 100 Birch St
  0 Birch St, 200 Oak Ave
  300 Birch Ave, 200 Birch St, 200 Birch Ave
  200 Cedar St, 300 Ash Ave
  400 Birch Ave, 300 Birch Ave, 200 Cedar St
  0 Elm Ave, 100 Elm St
  100 Elm St, 200 Elm St
  100 Oak Ave, 0 Oak Ave
  0 Oak St, 0 Elm Ave
  200 Ash St, 200 Ash Ave
  300 Ash Ave, 100 Birch St, 200 Birch St, 200 Ash Ave
  """

test "locking leaves a sheet as it was, though there's another way through its empty blocks" {
  set_time_limit(120s)
  addresses = [
    "373 Ash Ave", "171 Birch Ave", "438 Birch Ave", "158 Birch St", "45 Elm Ave", "123 Elm St",
    "9 Oak Ave", "9 Oak St",
  ]
  tab = open_lists(addresses.map(line => "{line}\n").join(""), winding_streets)
  share_among(tab, 1)
  tab.click("Sheets")
  before = tab.texts(css(".paper"))
  expect tab.count(css("#sheet-1 li")) == 30
  expect tab.texts(css(".load b")) == ["8 leaflets, about 51 min"]
  tab.click("Download all as CSV")
  expect tab.texts(css(".paper")) == before

  tab.click("Territories")
  expect tab.is_visible("Unlock")
}

test "downloading changes nothing while the locked territories have no doors" {
  set_time_limit(120s)
  tab = open_lists("1 Oak St\n3 Oak St\n101 Oak St", "0 Oak St | 100 Oak St")
  share_among(tab, 1)
  tab.click("Lock")
  retype(tab, "Do not leaflet", "1 Oak St\n3 Oak St")
  tab.click("Sheets")
  expect tab.texts(css(".paper h3")) == ["Unplaced"]
  tab.click("Download all as CSV")
  expect tab.texts(css(".paper h3")) == ["Unplaced"]

  retype(tab, "Do not leaflet", "")
  tab.click("Sheets")
  expect tab.texts(css(".door")) == ["1", "3"]
}

test "a volunteer keeps a block whose doors were off the list for one download" {
  set_time_limit(120s)
  tab = open_lists("1 Oak St\n101 Oak St", "0 Oak St, 100 Oak St")
  share_among(tab, 2)
  tab.click("Lock")
  retype(tab, "Addresses", "101 Oak St")
  tab.click("Sheets")
  tab.click("Download all as CSV")

  retype(tab, "Addresses", "1 Oak St\n101 Oak St")
  tab.click("Sheets")
  expect tab.texts(css(".paper h3, .door")) == ["Packet 1", "1", "Packet 2", "101"]
}

test "with no limit, a late door that no territory reaches waits for a fresh split" {
  set_time_limit(120s)
  tab = open_town("1 Oak St", "0 Oak St\n0 Elm Ave", names: ann_and_bob)
  expect downloaded_holders(tab) == ["Ann: 1 Oak St"]
  change_campaign(tab, it => it.addresses.add("\n1 Elm Ave"))
  tab.click("Territories")
  expect tab.texts(css(".unplaced li")) == ["1 Elm Ave Its block is cut off from every territory"]

  tab.click("Unlock")
  tab.click("Share afresh")
  expect downloaded_holders(tab) == ["Ann: 1 Oak St", "Bob: 1 Elm Ave"]
}

test "a territory that a barrier has cut has whichever part takes longer, until that's removed" {
  set_time_limit(120s)
  tab = open_town("1 Oak St\n2 Oak St\n3 Oak St\n101 Oak St")
  expect downloaded_addresses(tab).size == 4
  rewrite_lists(tab, "0 Oak St | 100 Oak St")
  expect doors_by_packet(tab, 1) == ["1 2 3"]

  change_campaign(tab, it => it.addresses.add("\n102 Oak St\n103 Oak St\n104 Oak St"))
  expect doors_by_packet(tab, 1) == ["101 102 103 104"]
  expect unplaced_addresses(tab) == ["1 Oak St", "2 Oak St", "3 Oak St"]

  rewrite_lists(tab, oak_junction)
  expect doors_by_packet(tab, 1) == ["1 2 3 101 102 103 104"]
}
