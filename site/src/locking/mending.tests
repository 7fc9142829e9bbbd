// Changes the junctions under a lock, and reads back who has each door.
import random
import test_tabs { css }
import ../helpers {
  ann_and_bob, change_campaign, doors_by_packet, downloaded_holders, open_campaign, open_town,
  read_as, remove_correction, rewrite_lists, sheet_loads,
}
import ../rules/campaign { Campaign }
import ../rules/helpers as towns { blocks_of, lock_of }
import ../rules/limit { WalkLimit }
import ../rules/made_up

with test_tabs

test "a locked block keeps its volunteer when it's widened, and when it's divided" {
  set_time_limit(120s)
  tab = open_town(
    "1 Oak St\n1 Mill Ln",
    "0 Oak St, 1-48 Mill Ln",
    names: ann_and_bob,
    limit: each(none, some(30)),
  )
  expect downloaded_holders(tab) == ["Ann: 1 Oak St", "Bob: 1 Mill Ln"]

  change_campaign(tab, it => it.addresses.add("\n50 Mill Ln"))
  rewrite_lists(tab, "0 Oak St, 1-50 Mill Ln")
  doors: List<Text> = ["Ann: 1 Oak St", "Bob: 1 Mill Ln", "Bob: 50 Mill Ln"]
  expect downloaded_holders(tab) == doors

  rewrite_lists(tab, "0 Oak St, 1-20 Mill Ln\n1-20 Mill Ln, 21-50 Mill Ln")
  expect downloaded_holders(tab) == doors
  tab.reload()
  expect downloaded_holders(tab) == doors
}

test "two locked blocks keep theirs when the line between them moves" {
  set_time_limit(120s)
  tab = open_town("1 Mill Ln\n99 Mill Ln", "1-48 Mill Ln, 49-99 Mill Ln", names: ann_and_bob)
  expect downloaded_holders(tab) == ["Ann: 1 Mill Ln", "Bob: 99 Mill Ln"]
  rewrite_lists(tab, "1-40 Mill Ln, 41-99 Mill Ln")
  tab.click("Territories")
  expect tab.is_visible("Unlock")
  expect downloaded_holders(tab) == ["Ann: 1 Mill Ln", "Bob: 99 Mill Ln"]
}

test "the numbers that a narrowed block gave up still lead to its packet, and no others do" {
  set_time_limit(120s)
  (addresses, limit) = ("1 Oak St\n1 Mill Ln", each(none, some(WalkLimit(30))))
  tab = open_town(addresses, "0 Oak St, 1-48 Mill Ln", names: ann_and_bob, limit: limit)
  expect downloaded_holders(tab) == ["Ann: 1 Oak St", "Bob: 1 Mill Ln"]
  rewrite_lists(tab, "0 Oak St, 1-20 Mill Ln")
  expect downloaded_holders(tab) == ["Ann: 1 Oak St", "Bob: 1 Mill Ln"]
  tab.reload()

  rewrite_lists(tab, "0 Oak St, 1-20 Mill Ln, 21-48 Mill Ln", addresses: "{addresses}\n30 Mill Ln")
  expect doors_by_packet(tab, 2) == ["1", "1 30"]
    and sheet_loads(tab)[1] == "2 leaflets, about 8 min"

  rewrite_lists(tab, "0 Oak St, 1-20 Mill Ln, 49-99 Mill Ln", addresses: "{addresses}\n60 Mill Ln")
  expect downloaded_holders(tab) == ["Ann: 1 Oak St", "Ann: 60 Mill Ln", "Bob: 1 Mill Ln"]
}

test "a correction carries a locked block to the street that was chosen" {
  set_time_limit(120s)
  tab = open_town(
    "1 Oak St\n1 Aish Rd",
    "0 Oak St, 0 Aish Rd",
    names: ann_and_bob,
    limit: each(none, some(30)),
  )
  expect downloaded_holders(tab) == ["Ann: 1 Oak St", "Bob: 1 Aish Rd"]
  rewrite_lists(tab, "0 Oak St, 0 Ash Rd")
  read_as(tab, "Aish Rd", "Ash Rd")
  expect downloaded_holders(tab) == ["Ann: 1 Oak St", "Bob: 1 Ash Rd"]
}

test "it does so though the chosen street's own doors have joined another packet meanwhile" {
  set_time_limit(120s)
  tab = open_town(
    "1 Oak St\n1 Aish Rd\n3 Ash Rd\n1 Elm St\n3 Elm St",
    "0 Oak St, 0 Aish Rd\n0 Aish Rd, 0 Elm St",
    names: ann_and_bob,
    limit: each(none, some(60)),
  )
  printed = [blocks_of("0 Oak St"), blocks_of("0 Aish Rd, 0 Elm St")]
  change_campaign(tab, it => it.lock = lock_of(printed, holders: [0, 1]))

  rewrite_lists(tab, "0 Oak St, 0 Ash Rd\n0 Ash Rd, 0 Elm St")
  tab.click("Sheets")
  expect tab.texts(css("#sheet-1 .door")).sorted() == ["1", "3"]
  read_as(tab, "Aish Rd", "Ash Rd")
  expect downloaded_holders(tab)
    == ["Ann: 1 Oak St", "Bob: 1 Ash Rd", "Bob: 1 Elm St", "Bob: 3 Ash Rd", "Bob: 3 Elm St"]
}

test "removing a correction that has carried a block neither moves that nor unlocks" {
  set_time_limit(120s)
  other = each("Oak St", "Aish Rd")
  tab = open_town("1 {other}\n101 Aish Rd", "0 {other}, 100 Aish Rd", names: ann_and_bob)
  expect downloaded_holders(tab) == ["Ann: 1 {other}", "Bob: 101 Aish Rd"]
  rewrite_lists(tab, "0 {other}, 100 Aish Rd".replace("Aish", "Ash"))
  read_as(tab, "Aish Rd", "Ash Rd")
  change_campaign(tab, it => it.addresses.add("\n103 Ash Rd"))

  remove_correction(tab, "Aish Rd")
  tab.click("Territories")
  expect tab.is_visible("Unlock") and downloaded_holders(tab).has("Bob: 103 Ash Rd")
}

test "a corrected street can be spelled back, but one that's respelled by hand is new" {
  set_time_limit(120s)
  tab = open_town("1 Oak St\n1 Aish Rd", "0 Oak St, 0 Aish Rd", names: ann_and_bob)
  expect downloaded_holders(tab) == ["Ann: 1 Oak St", "Bob: 1 Aish Rd"]
  rewrite_lists(tab, "0 Oak St, 0 Ash Rd")
  change_campaign(tab, it => it.corrections["Aish Rd"] = "Ash Rd")
  expect downloaded_holders(tab) == ["Ann: 1 Oak St", "Bob: 1 Ash Rd"]
  rewrite_lists(tab, "0 Oak St, 0 Aish Rd")
  expect downloaded_holders(tab) == ["Ann: 1 Oak St", "Bob: 1 Aish Rd"]

  rewrite_lists(tab, "0 Oak St, 0 Ashe Rd", addresses: "1 Oak St\n1 Ashe Rd")
  expect downloaded_holders(tab) == ["Ann: 1 Ashe Rd", "Ann: 1 Oak St"]
}

test "every printed door keeps its volunteer, however blocks are divided, widened and respelled" {
  set_time_limit(120s)
  seed = each(0..24)
  var rng = random.new(seed), town = made_up.mendable_town(edit rng)
  tab = open_campaign(Campaign {
    addresses: town.addresses,
    streets: town.streets(),
    volunteers: 3,
    names: ["Ann", "Bob", "Cy"],
    limit: if seed % 2 == 0 { none } else { some(5 + seed) },
  })

  printed = downloaded_holders(tab)
  for _ in 0..4 {
    // Narrowing is saved at once, or a neighbor could widen into numbers that are still locked.
    town.narrow(edit rng)
    rewrite_lists(tab, town.streets())
    expect downloaded_holders(tab).map(it => it.replace("New ", "")).sorted() == printed

    // In the other order, a half could have none of the locked numbers, and be a late block.
    town.divide(edit rng)
    town.widen(edit rng)
    if town.respell(edit rng) is some((misspelled, chosen)) {
      change_campaign(tab, it => it.corrections[misspelled] = chosen)
    }

    rewrite_lists(tab, town.streets())
    expect downloaded_holders(tab).map(it => it.replace("New ", "")).sorted() == printed
  }
}
