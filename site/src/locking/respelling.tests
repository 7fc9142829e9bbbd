// Respells streets in the junctions under a lock, corrects the addresses to match, and reads back
// which packet has each door.
import random { Rng }
import test_tabs { BrowserTab }
import ../example
import ../helpers {
  change_campaign, doors_by_packet, downloaded_holders, downloaded_packets, open_campaign, read_as,
  remove_correction, sheet_loads, unplaced_addresses,
}
import ../rules/campaign { Campaign }
import ../rules/helpers as towns { blocks_of, lock_of }
import ../rules/limit { WalkLimit }

with test_tabs

fn respell(tab: BrowserTab, street: Str, spelling: Str) {
  change_campaign(tab, it => it.streets = it.streets.replace(street, spelling))
}

// Oak St, Aish Rd, Elm Ave and Fir Ln are in a row.
fn open_row(fir_houses: Size, limit: WalkLimit?) -> BrowserTab {
  open_campaign(Campaign {
    addresses: "1 Oak St\n3 Oak St\n1 Aish Rd\n1 Elm Ave\n"
      + List.filled_by(fir_houses, at => "{at + 1} Fir Ln\n").join(""),
    streets: "0 Oak St, 0 Aish Rd\n0 Aish Rd, 0 Elm Ave\n0 Elm Ave, 0 Fir Ln",
    volunteers: 2,
    names: ["Ann", "Bob"],
    limit,
  })
}

// Ann's packet 1 has these doors, and Bob's packet 2 has his and the twelve of Fir Ln.
fn shared_out(anns: [Str], bobs: [Str] = []) -> List<Text> {
  fir = List.filled_by(12, at => "{at + 1} Fir Ln: 2 Bob")
  (anns.map(door => "{door}: 1 Ann") + bobs.map(door => "{door}: 2 Bob") + fir).sorted()
}

fn printed_and_respelled() -> BrowserTab {
  tab = open_row(12, 30)
  expect downloaded_packets(tab) == shared_out(["1 Oak St", "3 Oak St", "1 Aish Rd", "1 Elm Ave"])
  respell(tab, "Aish", "Ash")
  tab
}

test "correcting a respelled street brings back the doors beyond it" {
  set_time_limit(120s)
  tab = printed_and_respelled()
  read_as(tab, "Aish Rd", "Ash Rd")
  if each(false, true) { tab.reload() }
  expect sheet_loads(tab) == ["4 leaflets, about 12 min", "12 leaflets, about 12 min"]
  expect downloaded_packets(tab) == shared_out(["1 Oak St", "3 Oak St", "1 Ash Rd", "1 Elm Ave"])
}

test "so it does with no limit, for a block that was moved by hand" {
  set_time_limit(120s)
  tab = open_row(1, none)
  tab.click("0–99 Elm Ave")
  tab.click("Give it to packet 1")
  expect downloaded_holders(tab)
    == ["Ann: 1 Aish Rd", "Ann: 1 Elm Ave", "Ann: 1 Oak St", "Ann: 3 Oak St", "Bob: 1 Fir Ln"]

  respell(tab, "Aish", "Ash")
  read_as(tab, "Aish Rd", "Ash Rd")
  expect downloaded_holders(tab)
    == ["Ann: 1 Ash Rd", "Ann: 1 Elm Ave", "Ann: 1 Oak St", "Ann: 3 Oak St", "Bob: 1 Fir Ln"]
}

test "a download before the correction keeps the doors where it put them" {
  set_time_limit(120s)
  tab = printed_and_respelled()
  expect downloaded_holders(tab).has("Bob: 1 Elm Ave")
  read_as(tab, "Aish Rd", "Ash Rd")
  expect downloaded_packets(tab)
    == shared_out(["1 Oak St", "3 Oak St", "1 Ash Rd"], bobs: ["1 Elm Ave"])
}

test "a reload and a late address before the correction don't" {
  set_time_limit(120s)
  tab = printed_and_respelled()
  tab.reload()
  change_campaign(tab, it => it.addresses.add("3 Elm Ave"))
  read_as(tab, "Aish Rd", "Ash Rd")
  expect sheet_loads(tab) == ["5 leaflets, about 13 min", "12 leaflets, about 12 min"]
  expect downloaded_packets(tab)
    == shared_out(["1 Oak St", "3 Oak St", "1 Ash Rd", "1 Elm Ave", "3 Elm Ave"])
}

test "removing the correction unplaces its street's doors, and moves no others" {
  set_time_limit(120s)
  tab = printed_and_respelled()
  read_as(tab, "Aish Rd", "Ash Rd")
  if each(false, true) { _ = downloaded_packets(tab) }
  remove_correction(tab, "Aish Rd")
  tab.reload()
  expect unplaced_addresses(tab) == ["1 Aish Rd"]
  expect sheet_loads(tab) == ["3 leaflets, about 11 min", "12 leaflets, about 12 min"]
  expect downloaded_packets(tab).filter(door => not door.starts_with("1 Aish Rd"))
    == shared_out(["1 Oak St", "3 Oak St", "1 Elm Ave"])
}

test "the example's doors are as they were printed, whichever of two streets is corrected first" {
  set_time_limit(120s)
  tab = open_campaign(Campaign { ..example.campaign(), limit: 90 })
  printed = downloaded_packets(tab)
  expect printed.count(door => not door.contains("Unplaced")) == 970

  streets = [("Orchard St", "Orchards St"), ("Birch St", "Birches St")].list()
  for (street, spelling) in streets { respell(tab, street, spelling) }
  for (street, spelling) in each(streets, streets.reversed()) { read_as(tab, street, spelling) }
  now = downloaded_packets(tab)
    .map(it => it.replace("Orchards", "Orchard").replace("Birches", "Birch"))
  expect now.size == printed.size and now.filter(door => not printed.has(door)) == []
}

test "a street that was printed under a correction can be respelled and corrected again" {
  set_time_limit(120s)
  tab = open_row(1, each(none, some(30)))

  // If it's locked as Aish Rd first, the lock goes on naming that for Ann.
  if each(false, true) { tab.click("Lock") }
  respell(tab, "Aish", "Ash")
  read_as(tab, "Aish Rd", "Ash Rd")
  tab.click("0–99 Ash Rd")
  tab.click("Give it to packet 2")
  printed = downloaded_holders(tab)
  expect printed
    == ["Ann: 1 Oak St", "Ann: 3 Oak St", "Bob: 1 Ash Rd", "Bob: 1 Elm Ave", "Bob: 1 Fir Ln"]

  respell(tab, "Ash", "Ashe")
  read_as(tab, "Aish Rd", "Ashe Rd")
  expect downloaded_holders(tab) == printed.map(door => door.replace("Ash", "Ashe"))
}

// Ann's Oak St, Aish Rd and Elm Ave are in a row, and so are Bob's Yew Ln, Bish Rd and Fir Ln. Both
// roads are respelled. Cy's Bay St meets Elm Ave and Fir Ln, and takes them in. A late Ivy Ln joins
// Ann, but would join Cy once she has her blocks back, so correcting Aish Rd has to hold it there.
fn both_respelled() -> BrowserTab {
  open_campaign(Campaign {
    addresses: "1 Oak St\n2 Oak St\n3 Oak St\n4 Aish Rd\n5 Elm Ave\n"
      + "6 Yew Ln\n7 Yew Ln\n8 Bish Rd\n9 Fir Ln\n10 Ivy Ln\n11 Bay St\n12 Bay St\n13 Bay St\n14 Bay St",
    streets: "0 Oak St, 0 Ash Rd\n0 Ash Rd, 0 Elm Ave\n0 Yew Ln, 0 Bush Rd\n0 Bush Rd, 0 Fir Ln\n"
      + "0 Bay St, 0 Ivy Ln\n0 Ivy Ln, 0 Oak St\n0 Elm Ave, 0 Bay St\n0 Fir Ln, 0 Bay St",
    volunteers: 3,
    limit: 60,
    lock: lock_of(
      [
        blocks_of("0 Oak St, 0 Aish Rd, 0 Elm Ave"),
        blocks_of("0 Yew Ln, 0 Bish Rd, 0 Fir Ln"),
        blocks_of("0 Bay St"),
      ],
      holders: [0, 1, 2],
    ),
  })
}

test "each correction brings back its own packet's doors, and leaves a late block where it is" {
  set_time_limit(120s)
  tab = both_respelled()
  expect doors_by_packet(tab, 3) == ["1 2 3 10", "6 7", "5 9 11 12 13 14"]
  read_as(tab, "Aish Rd", "Ash Rd")
  tab.reload()
  expect doors_by_packet(tab, 3) == ["1 2 3 4 5 10", "6 7", "9 11 12 13 14"]
  read_as(tab, "Bish Rd", "Bush Rd")
  expect doors_by_packet(tab, 3) == ["1 2 3 4 5 10", "6 7 8 9", "11 12 13 14"]
}

test "so does spelling the second street back, in place of correcting it" {
  set_time_limit(120s)
  tab = both_respelled()
  read_as(tab, "Aish Rd", "Ash Rd")
  respell(tab, "Bush", "Bish")
  expect doors_by_packet(tab, 3) == ["1 2 3 4 5 10", "6 7 8 9", "11 12 13 14"]
}

test "a street that was first read as the wrong one can still be put right" {
  set_time_limit(120s)
  tab = both_respelled()
  read_as(tab, "Aish Rd", "Bush Rd")
  remove_correction(tab, "Aish Rd")
  read_as(tab, "Bish Rd", "Bush Rd")
  read_as(tab, "Aish Rd", "Ash Rd")
  expect doors_by_packet(tab, 3) == ["1 2 3 4 5 10", "6 7 8 9", "11 12 13 14"]
}

test "a second correction to the same block doesn't take it from the first one's packet" {
  set_time_limit(120s)
  tab = open_campaign(Campaign {
    addresses: "1 Oak St\n2 Aish Rd\n3 Elm Ave\n4 Ahs Rd",
    streets: "0 Oak St, 0 Ash Rd\n0 Ash Rd, 0 Elm Ave",
    volunteers: 2,
    lock: lock_of([blocks_of("0 Oak St, 0 Aish Rd"), blocks_of("0 Elm Ave, 0 Ahs Rd")]),
  })

  (first, second, corrected, removed) =
    each(("Aish Rd", "Ahs Rd", "1 2 4; 3", "1 4; 3"), ("Ahs Rd", "Aish Rd", "1; 2 3 4", "1; 2 3"))
  for street in [first, second] { read_as(tab, street, "Ash Rd") }
  expect doors_by_packet(tab, 2).join("; ") == corrected
  remove_correction(tab, first)
  expect doors_by_packet(tab, 2).join("; ") == removed
}

test "a download between two corrections keeps the doors where it put them" {
  set_time_limit(120s)
  tab = both_respelled()
  read_as(tab, "Aish Rd", "Ash Rd")
  _ = downloaded_packets(tab)
  read_as(tab, "Bish Rd", "Bush Rd")
  expect doors_by_packet(tab, 3) == ["1 2 3 4 5 10", "6 7 8", "9 11 12 13 14"]
}

test "unlocking leaves nothing of what a correction held in place" {
  set_time_limit(120s)
  tab = both_respelled()
  read_as(tab, "Aish Rd", "Ash Rd")
  change_campaign(tab, it => expect it.lock.value.interim.size == 3)
  tab.click("Unlock")
  tab.click("Share afresh")
  change_campaign(tab, it => expect it.lock == lock_of([]))
}

// A grid whose houses all have different numbers, so that a sheet's number says which door it is.
// Some are on "New R0 St" and the like, or on "Odd R0 St", and so have no block at first.
fn made_up_campaign(edit rng: Rng) -> Campaign {
  streets = towns.grid(3, rng.between(3, 4))
  var addresses = ""
  for at, block in blocks_of(streets) {
    for house in 0..rng.between(Int(at < 2), 4) {
      spelling = ["", "", "", "", "New ", "Odd "][if house == 0 { 0 } else { rng.below(6) }]
      addresses.add("{block.low + 5 * at + house} {spelling}{block.street}\n")
    }
  }

  limit = if rng.chance(0.4) { none } else { WalkLimit.of(rng.between(12, 40)) }
  Campaign { addresses, streets, volunteers: rng.between(2, 4), limit }
}

// The streets that have addresses, and begin like this.
fn listed_streets(campaign: Campaign, beginnings: [Str]) -> List<Text> {
  streets = campaign.addresses.lines().filter_map(line => Text(try line.cut(' ').1))
  Set.of(streets).keys().filter(street => beginnings.any(it => street.starts_with(it)))
}

// The houses that have left the sheet that they were on.
fn moved_houses(before: [Text], after: [Text]) -> List<Text> {
  var moved = List<Text>()
  for at, sheet in before {
    for house in sheet.words() {
      if not after[at].words().list().has(house) { moved.push(house) }
    }
  }

  moved
}

test "every printed door comes back, however streets are respelled and corrected" {
  set_time_limit(180s)
  var rng = random.new(each(0..30))
  campaign = made_up_campaign(edit rng)
  tab = open_campaign(campaign)
  printed = downloaded_packets(tab).filter(door => not door.contains("Unplaced"))

  var streets = listed_streets(campaign, ["R", "C"]), odd = listed_streets(campaign, ["Odd"])
  rng.shuffle(edit streets)
  streets.truncate(rng.between(1, 4))
  var respelled = List<Text>()
  while not streets.is_empty() or not respelled.is_empty() {
    rng.shuffle(edit respelled)
    match rng.below(10) {
      0 => tab.reload()
      1 => if odd.pop() is some(street) and streets.has(street.trim_prefix("Odd ")) {
        read_as(tab, street, street.trim_prefix("Odd "))
      }
      2 => if respelled.pop() is some(street) { respell(tab, "New {street}", street) }
      3..=5 => if respelled.pop() is some(street) { read_as(tab, street, "New {street}") }
      else => if streets.pop() is some(street) {
        respell(tab, street, "New {street}")
        respelled.push(street)
      }
    }
  }

  now = downloaded_packets(tab).map(door => door.replace("New ", ""))
  expect printed.filter(door => not now.has(door)) == []
}

test "so it does for streets that were printed under a correction, and are respelled twice more" {
  set_time_limit(180s)
  var rng = random.new(each(0..12)), campaign = made_up_campaign(edit rng)
  var streets = rng.sample(listed_streets(campaign, ["R", "C"]), 2)
  for street in streets {
    campaign.streets = campaign.streets.replace(street, "Early {street}")
    campaign.corrections[street] = "Early {street}"
  }

  tab = open_campaign(campaign)
  printed = downloaded_packets(tab).filter(door => not door.contains("Unplaced"))
  for (last, next) in [("Early", "Later"), ("Later", "Final")] {
    for street in streets { respell(tab, "{last} {street}", "{next} {street}") }
    rng.shuffle(edit streets)
    for street in streets { read_as(tab, street, "{next} {street}") }
  }

  now = downloaded_packets(tab).map(door => door.replace("Final", "Early"))
  expect printed.filter(door => not now.has(door)) == []
}

test "any other correction, or a removal, takes no door from a locked packet meanwhile" {
  set_time_limit(180s)
  var rng = random.new(each(0..20))
  campaign = made_up_campaign(edit rng)
  tab = open_campaign(campaign)
  packets = downloaded_packets(tab)
      .filter_map(door => door.cut(':').1?.words().list()[0].to_int())
      .max()
    else 0
  var streets = listed_streets(campaign, ["R", "C"]), corrected = List<Text>()
  rng.shuffle(edit streets)
  for street in streets.first_items(3) {
    respell(tab, street, "New {street}")
    if rng.chance(0.5) { continue }
    read_as(tab, street, "New {street}")
    corrected.push(street)
  }

  change_campaign(tab, it => {
    lines = it.streets.lines()
      .map(line => if rng.chance(0.2) { line.trim_suffix(", ").replace(",", " |") } else { line })
    it.streets = lines.join("\n")
  })

  odd = listed_streets(campaign, ["Odd"]).first_items(2)
  for street in odd + corrected {
    before = doors_by_packet(tab, packets)
    if corrected.has(street) {
      remove_correction(tab, street)
    } else {
      right = street.trim_prefix("Odd ")
      read_as(tab, street, if streets.first_items(3).has(right) { "New {right}" } else { right })
    }

    moved = moved_houses(before, doors_by_packet(tab, packets))
    expect moved.filter(house => not campaign.addresses.lines().has("{house} {street}")) == []
  }
}
