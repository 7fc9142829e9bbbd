// Changes the junctions under a lock, and reads back who has each door.
import random
import test_tabs { BrowserTab }
import ./helpers { change_campaign, downloaded_holders, open_campaign, read_as }
import ./rules/campaign { Campaign }
import ./rules/limit { WalkLimit }
import ./rules/mending

with test_tabs

fn for_ann_and_bob(addresses: Str, streets: Str, limit: WalkLimit? = none) -> BrowserTab {
  open_campaign(Campaign { addresses, streets, volunteers: 2, names: ["Ann", "Bob"], limit })
}

fn set_junctions(tab: BrowserTab, streets: Str) { change_campaign(tab, it => it.streets = streets) }

test "a locked block keeps its volunteer when it's widened, and when it's divided" {
  set_time_limit(120s)
  tab = for_ann_and_bob(
    "1 Oak St\n1 Mill Ln",
    "0 Oak St, 1-48 Mill Ln",
    limit: each(none, some(30)),
  )
  expect downloaded_holders(tab) == ["Ann: 1 Oak St", "Bob: 1 Mill Ln"]

  change_campaign(tab, it => it.addresses.add("\n50 Mill Ln"))
  set_junctions(tab, "0 Oak St, 1-50 Mill Ln")
  doors: List<Text> = ["Ann: 1 Oak St", "Bob: 1 Mill Ln", "Bob: 50 Mill Ln"]
  expect downloaded_holders(tab) == doors

  set_junctions(tab, "0 Oak St, 1-20 Mill Ln\n1-20 Mill Ln, 21-50 Mill Ln")
  expect downloaded_holders(tab) == doors
  tab.reload()
  expect downloaded_holders(tab) == doors
}

test "two locked blocks keep theirs when the line between them moves" {
  set_time_limit(120s)
  tab = for_ann_and_bob("1 Mill Ln\n99 Mill Ln", "1-48 Mill Ln, 49-99 Mill Ln")
  expect downloaded_holders(tab) == ["Ann: 1 Mill Ln", "Bob: 99 Mill Ln"]
  set_junctions(tab, "1-40 Mill Ln, 41-99 Mill Ln")
  tab.click("Territories")
  expect tab.is_visible("Unlock")
  expect downloaded_holders(tab) == ["Ann: 1 Mill Ln", "Bob: 99 Mill Ln"]
}

test "a correction carries a locked block to the street that was chosen" {
  set_time_limit(120s)
  tab = for_ann_and_bob("1 Oak St\n1 Aish Rd", "0 Oak St, 0 Aish Rd", limit: each(none, some(30)))
  expect downloaded_holders(tab) == ["Ann: 1 Oak St", "Bob: 1 Aish Rd"]
  set_junctions(tab, "0 Oak St, 0 Ash Rd")
  read_as(tab, "Aish Rd", "Ash Rd")
  expect downloaded_holders(tab) == ["Ann: 1 Oak St", "Bob: 1 Ash Rd"]
}

test "every printed door keeps its volunteer, however blocks are divided, widened and respelled" {
  set_time_limit(120s)
  seed = each(0..24)
  var rng = random.new(seed), town = mending.draft(edit rng)
  tab = open_campaign(Campaign {
    addresses: town.addresses,
    streets: town.streets(),
    volunteers: 3,
    names: ["Ann", "Bob", "Cy"],
    limit: if seed % 2 == 0 { none } else { some(5 + seed) },
  })

  printed = downloaded_holders(tab)
  for _ in 0..4 {
    // Narrowing is saved at once, or a neighbor could widen into numbers that are still locked.
    town.narrow(edit rng)
    set_junctions(tab, town.streets())
    expect downloaded_holders(tab).map(it => it.replace("New ", "")).sorted() == printed

    town.widen(edit rng)
    town.divide(edit rng)
    if town.respell(edit rng) is some((misspelled, chosen)) {
      change_campaign(tab, it => it.corrections[misspelled] = chosen)
    }

    set_junctions(tab, town.streets())
    expect downloaded_holders(tab).map(it => it.replace("New ", "")).sorted() == printed
  }
}
