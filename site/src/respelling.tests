// Respells streets in the junctions under a lock, corrects the addresses to match, and reads back
// which packet has each door.
import test_tabs { BrowserTab, css }
import ./example
import ./helpers {
  change_campaign, downloaded_holders, downloaded_packets, open_campaign, read_as, sheet_loads,
  unplaced_addresses,
}
import ./rules/campaign { Campaign }
import ./rules/limit { WalkLimit }

with test_tabs

fn respell(tab: BrowserTab, street: Str, spelling: Str) {
  change_campaign(tab, it => it.streets = it.streets.replace(street, spelling))
}

fn remove_correction(tab: BrowserTab, misspelled: Str) {
  tab.click("Lists")
  tab.click("Remove the correction for {misspelled}")
}

// Oak St, Aish Rd, Elm Ave and Fir Ln are in a row.
fn open_row(fir_houses: Size, limit: WalkLimit?) -> BrowserTab {
  open_campaign(Campaign {
    addresses: "1 Oak St\n3 Oak St\n1 Aish Rd\n1 Elm Ave\n"
      + List.filled_by(fir_houses, at => "{at + 1} Fir Ln\n").join(""),
    streets: "0 Oak St, 0 Aish Rd\n0 Aish Rd, 0 Elm Ave\n0 Elm Ave, 0 Fir Ln",
    volunteers: 2,
    names: ["Ann", "Bob"],
    limit,
  })
}

// Ann's packet 1 has these doors, and Bob's packet 2 has his and the twelve of Fir Ln.
fn shared_out(anns: [Str], bobs: [Str] = []) -> List<Text> {
  fir = List.filled_by(12, at => "{at + 1} Fir Ln: 2 Bob")
  (anns.map(door => "{door}: 1 Ann") + bobs.map(door => "{door}: 2 Bob") + fir).sorted()
}

fn printed_and_respelled() -> BrowserTab {
  tab = open_row(12, 30)
  expect downloaded_packets(tab) == shared_out(["1 Oak St", "3 Oak St", "1 Aish Rd", "1 Elm Ave"])
  respell(tab, "Aish", "Ash")
  tab
}

test "correcting a respelled street brings back the doors beyond it" {
  set_time_limit(120s)
  tab = printed_and_respelled()
  read_as(tab, "Aish Rd", "Ash Rd")
  if each(false, true) { tab.reload() }
  expect sheet_loads(tab) == ["4 leaflets, about 12 min", "12 leaflets, about 12 min"]
  expect downloaded_packets(tab) == shared_out(["1 Oak St", "3 Oak St", "1 Ash Rd", "1 Elm Ave"])
}

test "so it does with no limit, for a block that was moved by hand" {
  set_time_limit(120s)
  tab = open_row(1, none)
  tab.click("0–99 Elm Ave")
  tab.click("Give it to packet 1")
  expect downloaded_holders(tab)
    == ["Ann: 1 Aish Rd", "Ann: 1 Elm Ave", "Ann: 1 Oak St", "Ann: 3 Oak St", "Bob: 1 Fir Ln"]

  respell(tab, "Aish", "Ash")
  read_as(tab, "Aish Rd", "Ash Rd")
  expect downloaded_holders(tab)
    == ["Ann: 1 Ash Rd", "Ann: 1 Elm Ave", "Ann: 1 Oak St", "Ann: 3 Oak St", "Bob: 1 Fir Ln"]
}

test "a download before the correction keeps the doors where it put them" {
  set_time_limit(120s)
  tab = printed_and_respelled()
  expect downloaded_holders(tab).has("Bob: 1 Elm Ave")
  read_as(tab, "Aish Rd", "Ash Rd")
  expect downloaded_packets(tab)
    == shared_out(["1 Oak St", "3 Oak St", "1 Ash Rd"], bobs: ["1 Elm Ave"])
}

test "a reload and a late address before the correction don't" {
  set_time_limit(120s)
  tab = printed_and_respelled()
  tab.reload()
  change_campaign(tab, it => it.addresses.add("3 Elm Ave"))
  read_as(tab, "Aish Rd", "Ash Rd")
  expect sheet_loads(tab) == ["5 leaflets, about 13 min", "12 leaflets, about 12 min"]
  expect downloaded_packets(tab)
    == shared_out(["1 Oak St", "3 Oak St", "1 Ash Rd", "1 Elm Ave", "3 Elm Ave"])
}

test "removing the correction unplaces its street's doors, and moves no others" {
  set_time_limit(120s)
  tab = printed_and_respelled()
  read_as(tab, "Aish Rd", "Ash Rd")
  if each(false, true) { _ = downloaded_packets(tab) }
  remove_correction(tab, "Aish Rd")
  tab.reload()
  expect unplaced_addresses(tab) == ["1 Aish Rd"]
  expect sheet_loads(tab) == ["3 leaflets, about 11 min", "12 leaflets, about 12 min"]
  expect downloaded_packets(tab).filter(door => not door.starts_with("1 Aish Rd"))
    == shared_out(["1 Oak St", "3 Oak St", "1 Elm Ave"])
}

test "the example's doors are as they were printed, whichever of two streets is corrected first" {
  set_time_limit(120s)
  tab = open_campaign(Campaign { ..example.campaign(), limit: 90 })
  printed = downloaded_packets(tab)
  expect printed.count(door => not door.contains("Unplaced")) == 970

  streets = [("Orchard St", "Orchards St"), ("Birch St", "Birches St")].list()
  for (street, spelling) in streets { respell(tab, street, spelling) }
  for (street, spelling) in each(streets, streets.reversed()) { read_as(tab, street, spelling) }
  now = downloaded_packets(tab)
    .map(it => it.replace("Orchards", "Orchard").replace("Birches", "Birch"))
  expect now.size == printed.size and now.filter(door => not printed.has(door)) == []
}
